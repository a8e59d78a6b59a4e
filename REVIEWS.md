# Reviews

## 2027-01-07, after `--skip`

I ran the built program against a stand-in host, with `--address https://example.com`. I tried odd
names, patterns, links and markup, two runs at once, a build that changes during a run, a cut
ledger, bad and lost replies, and a site of 30,000 files (39 s to move all of it). I also ran about
6,400 random histories of releases, moves, skips, merges, client edits and kills, and checked the
host after each write. None panicked, wrote a skipped file, lost a client's edit, or added a missing
image or a second hop. Their only early links were from a page to a new redirect back to itself,
where one of the two has to go first.

### Bugs, worst first

Each starts with an empty host and a new state folder.

1. **A live page is replaced by a redirect to an old draft, with no warning.**
   - Input: publish index.html, `Home`, prices.html, `Final prices`, and drafts/prices.html,
     `Old draft`. The next build has that index.html, and drafts/prices.html, `Final prices`. Run
     `publish --skip 'drafts/*'`, with no moves file.
   - Right: prices.html stays, as held or waiting. NOTES.md says that a page that's renamed to a
     skipped address is held until that's on the host, and the host only has another page there.
     Nobody asked for this move, and the owner's drafts are already live.
   - Seen: `redirect prices.html -> drafts/prices.html`, and exit 0. Visitors get `Old draft`, and
     `Final prices` is nowhere on the host.
   - Without `--skip`, a page that's renamed to an address where the client has added a page of
     their own is redirected to theirs in the same way. That run at least reports the conflict.

2. **A link to another site holds a page, or the whole release.**
   - Input: the build has index.html, `<a href="https://wordpress.org/blog/">WP</a>`, and
     blog/index.html, `Draft`. Run `publish --skip 'blog/*'`.
   - Right: `upload index.html`, `skipped blog/index.html`, and exit 0, as when the link is to
     /news/ there. The ticket says that the rest of the release goes ahead, and NOTES.md that other
     sites aren't checked. It only lets their addresses keep a file from being retired.
   - Seen: `held index.html: waits for blog/index.html`, and exit 1. No option overrides a hold.
   - With `--skip 'docs/*'`, a new docs/index.html, and `/* See https://getbootstrap.com/docs/ */`
     in a script that every page loads, nothing at all goes up. With a skipped new index.html, a
     preconnect to `https://fonts.googleapis.com` holds a page. It also happens without `--skip`,
     if blog/index.html is held for a missing image.

3. **A move and a `gone` wait for each other for ever.**
   - Input: publish index.html, about.html, and team.html, `<a href="about.html">About</a>`. Then
     publish without about.html, with `about.html -> team.html`. The third build has index.html and
     people.html, with `about.html -> gone` and `team.html -> people.html`.
   - Right: team.html redirects to people.html, about.html is retired, and the run exits 0. A page
     that's gone only stays for a link in something that stays, and the old team.html doesn't.
   - Seen, on each run: `waiting about.html: team.html refers to it`,
     `held team.html: about.html redirects to it`, and exit 1.

4. **A redirect to the top of the site is reported with no target.**
   - Input: publish index.html and page/1/index.html,
     `<meta http-equiv="refresh" content="0; url=https://example.com/">`, as generators write.
   - Right: a line that names the target, such as `/` or index.html, as for any other redirect.
   - Seen: `redirect page/1/index.html -> `, with nothing after the arrow. The upload is right.

### For the owner to decide

I saw each of these. Most are named in README.md or NOTES.md, or look deliberate, but could hurt.

**A wrong result, with exit 0**
- **A merge can move an edit to another item, even if the two aren't identical.** The base has the
  lines `<tr><td>$5</td><td>Soup</td></tr>` and `<tr><td>$5</td><td>Salad</td></tr>`. The client
  makes the soup $9, and the build drops the soup. `--merge` publishes the salad at $9. That
  follows the rule for lining up, but README.md only warned of identical blocks.
- **A failed build that has only a skipped page isn't refused.** With just drafts/a.html and
  `--skip 'drafts/*'`, a run retired .htaccess, robots.txt and an unlinked brochure.pdf.
- **`--skip .env` leaves a .env that's already live.** Once it has left the build, no line says so.
- **An old redirect hides a new index page.** After `/contact/ -> /`, a later contact/index.php
  goes up, but /contact/ still leads to the front page. Unlike a real page, it gets no line.
- **Merging redirects drops a query or a port.** With `shoes.html -> footwear.html`, which the
  build redirects to `shop.php?cat=5`, shoes.html leads to plain shop.php. A move to a page that
  redirects to `https://example.com:2096/` leads to the front page.
- **An image that's in use is retired** if it's only named by `"img/"+n+".png"`, through a PHP
  page's `<base>` or a CSS variable, in a file with no extension, or in a download with no length
  that's cut at the same byte twice.
- **A .php page goes up without its image and stylesheet,** though it names them in plain tags. A
  move to one that calls `header("Location: …")` makes two hops.
- **A merge that the host confirms and drops** is reported as `merge` and `kept`, though the
  build's change isn't live.
- If the client deletes a new file whose upload was never confirmed, it's put back unasked.
- If the state folder is lost, the files that have left the build stay live, with no line.

**A release that's blocked**
- **One draft in a search index can hold the whole site.** The index is held, then the script that
  names it, and then each page that loads the script. This is NOTES.md's first open question.
- **`--skip` can't get past a file that can't be read.** Emacs's `.#index.html` link, a pipe or a
  link to a folder has the build refused. A skipped page that the host answers with 403 stops the
  run. A link out of the build is refused with advice on package.stet, which users can't follow.
- A page is held, with no override, for `<template><img src="{{ photo }}"></template>` or
  `<audio src="http://example.com:8000/stream">`.
- A missing image in the client's own skipped page makes every run exit 1.
- If the host refuses team/index.html while the file `team` is there, the run stops.

**Harm that's reported, but not prevented**
- A page loses its image if the client starts to use that during the removals, or the host drops it.
- If two sites differ only by token, the wrong one gets the build's new files.
