# Reviews

## 2027-01-07, after `--skip`

I ran the built program against a stand-in host, with `--address https://example.com`. I tried odd
names, patterns, links and markup, two runs at once, a build that changes during a run, a cut
ledger, bad and lost replies, and a site of 30,000 files (39 s to move all of it). I also ran about
6,400 random histories of releases, moves, skips, merges, client edits and kills, and checked the
host after each write. None panicked, wrote a skipped file, lost a client's edit, or added a missing
image or a second hop. Their only early links were from a page to a new redirect back to itself,
where one of the two has to go first.

### Bugs, worst first

Each starts with an empty host and a new state folder.

1. **A live page is replaced by a redirect to an old draft, with no warning.**
   - Input: publish index.html, `Home`, prices.html, `Final prices`, and drafts/prices.html,
     `Old draft`. The next build has that index.html, and drafts/prices.html, `Final prices`. Run
     `publish --skip 'drafts/*'`, with no moves file.
   - Right: prices.html stays, as held or waiting. NOTES.md says that a page that's renamed to a
     skipped address is held until that's on the host, and the host only has another page there.
     Nobody asked for this move, and the owner's drafts are already live.
   - Seen: `redirect prices.html -> drafts/prices.html`, and exit 0. Visitors get `Old draft`, and
     `Final prices` is nowhere on the host.
   - Without `--skip`, a page that's renamed to an address where the client has added a page of
     their own is redirected to theirs in the same way. That run at least reports the conflict.

2. **A link to another site holds a page, or the whole release.**
   - Input: the build has index.html, `<a href="https://wordpress.org/blog/">WP</a>`, and
     blog/index.html, `Draft`. Run `publish --skip 'blog/*'`.
   - Right: `upload index.html`, `skipped blog/index.html`, and exit 0, as when the link is to
     /news/ there. The ticket says that the rest of the release goes ahead, and NOTES.md that other
     sites aren't checked. It only lets their addresses keep a file from being retired.
   - Seen: `held index.html: waits for blog/index.html`, and exit 1. No option overrides a hold.
   - With `--skip 'docs/*'`, a new docs/index.html, and `/* See https://getbootstrap.com/docs/ */`
     in a script that every page loads, nothing at all goes up. With a skipped new index.html, a
     preconnect to `https://fonts.googleapis.com` holds a page. It also happens without `--skip`,
     if blog/index.html is held for a missing image.

3. **A move and a `gone` wait for each other for ever.**
   - Input: publish index.html, about.html, and team.html, `<a href="about.html">About</a>`. Then
     publish without about.html, with `about.html -> team.html`. The third build has index.html and
     people.html, with `about.html -> gone` and `team.html -> people.html`.
   - Right: team.html redirects to people.html, about.html is retired, and the run exits 0. A page
     that's gone only stays for a link in something that stays, and the old team.html doesn't.
   - Seen, on each run: `waiting about.html: team.html refers to it`,
     `held team.html: about.html redirects to it`, and exit 1.

4. **A redirect to the top of the site is reported with no target.**
   - Input: publish index.html and page/1/index.html,
     `<meta http-equiv="refresh" content="0; url=https://example.com/">`, as generators write.
   - Right: a line that names the target, such as `/` or index.html, as for any other redirect.
   - Seen: `redirect page/1/index.html -> `, with nothing after the arrow. The upload is right.

### For the owner to decide

I saw each of these. Most are named in README.md or NOTES.md, or look deliberate, but could hurt.

**A wrong result, with exit 0**
- **A merge can move an edit to another item, even if the two aren't identical.** The base has the
  lines `<tr><td>$5</td><td>Soup</td></tr>` and `<tr><td>$5</td><td>Salad</td></tr>`. The client
  makes the soup $9, and the build drops the soup. `--merge` publishes the salad at $9. That
  follows the rule for lining up, but README.md only warned of identical blocks.
- **A failed build that has only a skipped page isn't refused.** With just drafts/a.html and
  `--skip 'drafts/*'`, a run retired .htaccess, robots.txt and an unlinked brochure.pdf.
- **`--skip .env` leaves a .env that's already live.** Once it has left the build, no line says so.
- **An old redirect hides a new index page.** After `/contact/ -> /`, a later contact/index.php
  goes up, but /contact/ still leads to the front page. Unlike a real page, it gets no line.
- **Merging redirects drops a query or a port.** With `shoes.html -> footwear.html`, which the
  build redirects to `shop.php?cat=5`, shoes.html leads to plain shop.php. A move to a page that
  redirects to `https://example.com:2096/` leads to the front page.
- **An image that's in use is retired** if it's only named by `"img/"+n+".png"`, through a PHP
  page's `<base>` or a CSS variable, in a file with no extension, or in a download with no length
  that's cut at the same byte twice.
- **A .php page goes up without its image and stylesheet,** though it names them in plain tags. A
  move to one that calls `header("Location: …")` makes two hops.
- **A merge that the host confirms and drops** is reported as `merge` and `kept`, though the
  build's change isn't live.
- If the client deletes a new file whose upload was never confirmed, it's put back unasked.
- If the state folder is lost, the files that have left the build stay live, with no line.

**A release that's blocked**
- **One draft in a search index can hold the whole site.** The index is held, then the script that
  names it, and then each page that loads the script. This is NOTES.md's first open question.
- **`--skip` can't get past a file that can't be read.** Emacs's `.#index.html` link, a pipe or a
  link to a folder has the build refused. A skipped page that the host answers with 403 stops the
  run. A link out of the build is refused with advice on package.stet, which users can't follow.
- A page is held, with no override, for `<template><img src="{{ photo }}"></template>` or
  `<audio src="http://example.com:8000/stream">`.
- A missing image in the client's own skipped page makes every run exit 1.
- If the host refuses team/index.html while the file `team` is there, the run stops.

**Harm that's reported, but not prevented**
- A page loses its image if the client starts to use that during the removals, or the host drops it.
- If two sites differ only by token, the wrong one gets the build's new files.

## 2027-01-07, a second look

The code is the same, so the bugs above are still open. I tried includes, scripts that load other
files, playlists, about 50 kinds of markup and encoding, a `HOST_URL` with a path or a query, odd
statuses, folders reached through links, and plans for a 4 GiB video, 56,000 files and 3,000 copies.
I ran about 5,200 merges in which both sides shared a change. I also ran about 16,700 random
histories of folders with several index pages and built redirects, with a plan, a run and a repeat
of each release. None of those added a missing image or a second hop, but the repeats showed bug 5.

### Bugs, worst first

Each starts with an empty host and a new state folder. Every build has index.html, `Home`, unless
it's given.

1. **Renaming an included file turns the client's page into a redirect, with no warning.**
   - Input: publish nav.html, `<nav>Menu</nav>`. The client adds offers.php,
     `<?php include "nav.html"; ?>Offers`. The next build has nav.html at parts/nav.html instead.
     Publish with no moves file.
   - Right: nav.html waits, as it does if it's called nav.php. A live page still needs its contents,
     and nobody asked for a move.
   - Seen: `redirect nav.html -> parts/nav.html`, and exit 0. So offers.php now includes an
     immediate refresh to the bare menu. An .shtml page's `<!--#include` doesn't prevent it either.
     NOTES.md's rule for renames allows this, but the client's page can no longer be read.

2. **An image is retired while a live page shows it by way of a second file.**
   - Input: publish js/main.js, `import "./gallery.js"`, js/gallery.js, `i.src = "img/a.png"`, and
     shop/img/a.png. The client adds shop/sale.html,
     `<script type="module" src="/js/main.js"></script>`. The next build has none of the three.
   - Right: all three wait, by rule 4. The name is literal, and NOTES.md says that it may be meant
     from any page that uses the script. The image does wait if a page loads that script directly.
   - Seen: `retire shop/img/a.png`, a `waiting` line for each script, and exit 0.
   - It's also retired if shop/index.php includes inc/top.php, which has `<img src="img/a.png">`,
     or if the page's script fetches data/items.json, which has that name. And app/img/a.png is
     retired if a.html has `<base href="/app/">`, and loads a script that says `"img/a.png"`.
     README.md only owns up to a *server* page's `<base>`.

3. **A valid stylesheet with Windows line ends loses its image, or holds every page that uses it.**
   - Input: publish b.png. The client adds this as c.css, with CR LF line ends. The next build has
     no b.png.
     ```
     a { background: url("data:image/svg+xml,\
     <svg/>"), url(b.png) }
     ```
   - Right: `waiting b.png: c.css refers to it`, as with LF. In CSS a backslash continues a string
     over either line end, and inline SVG is often written so.
   - Seen: `retire b.png`, `broken c.css: needs ), url(b.png) }, which isn't on the host`, and
     exit 1. That breaks rule 1.
   - In the build, such a stylesheet is held with its pages, though it needs no file. Later strings
     are taken for files too, as in `broken a.css: needs Open Sans, which isn't on the host`.

4. **A merge doubles a line that both sides added.**
   - Input: publish an index.html with the lines `<ul>`, `<li>Soup</li>`, `<li>Salad</li>` and
     `</ul>`. The client adds `<li>Pie</li>` after the salad. The next build adds the same line in
     the same place, and drops the soup. Run `publish --merge`.
   - Right: the salad and one pie, or at worst a clash. README.md says that a change which both made
     is taken once, and advises copying the client's version into the build.
   - Seen: `merge index.html`, its `kept` line, and exit 0. The live list is Salad, Pie, Pie, and
     the next run keeps the second pie as the client's edit. The rule for lining up allows this, but
     neither side wrote it. Of my random merges of short lists with a shared change, 324 of the
     2,772 that didn't clash came out wrong.

5. **A page that's said to have moved is deleted.**
   - Input: publish a.html, `A`, and shop/index.html, `Soon`. The client adds shop/index.php,
     `Shop`. The next build has neither page, with `a.html -> /shop/` and `shop/index.html -> gone`.
   - Right: a.html redirects to shop/index.php, or is held. /shop/ still works, and nobody said
     that a.html is gone (rule 6).
   - Seen: `retire a.html`, `retire shop/index.html`, and exit 0. The same command again prints
     `redirect a.html -> shop/index.php`. If the moves aren't repeated, the address stays dead.

6. **`plan` and `publish` panic.** It takes a rare mix of files.
   - Input: "to" here means a page with an immediate `meta refresh`. Publish f/index.php, `F`, and
     r.html, to /f/. The client deletes f/index.php. The next build has f/index.htm, `F`;
     f/index.html, to /f/index.htm; e/old.html, to /r.html; r.html, `<a href="h.html">H</a>`; and
     h.html, `<img src="no.png">`.
   - Right: h.html is held for no.png, with what waits for it. The rest goes up, with exit 1.
   - Seen: `Panic at src/plan.stet:239 "an upload that relies on a held one is held too"`, and exit
     101. Nothing goes up, and no line names the missing image.

### For the owner to decide

I saw each of these. Most follow README.md or NOTES.md, but could hurt.

**A wrong result, with exit 0**
- **A video's .ts segments are retired while its playlist is in use.** An .m3u8 file is read, and
  its line `seg0.mp4` keeps that file, but `seg0.ts` doesn't. The playlist also goes up first.
- **A new index.html hides the client's own index.php, with no conflict.** A built blog/index.html,
  or a move from that address, takes /blog/ from their blog. The other way round, a host's
  placeholder index.html hides the build's index.php, with no line.
- **If the client saves a page that they opened before a release, `--merge` keeps it,** though it
  undoes that release's changes. The only sign is the usual `kept` line.
- **A merge can mix encodings.** The client changed a page's charset to windows-1252, and the
  build's `Café` went into it as UTF-8.
- **A `gone` that has to wait is forgotten,** though README.md says that earlier moves needn't be
  repeated. Once the last link goes, the page stays, and "no move says what became of it".
- **If the client deletes a redirect, no line says that the old address is dead.** An unlinked
  contact.aspx or brochure.pdf that leaves the build loses its address too, with no move asked for.
- **A skipped file can become the publisher's.** The client added hours.json, and a run skipped the
  build's identical copy. A later run, without the file or the option, retired theirs unasked. It
  left their menu.pdf, which had the same history.
- **More images that are retired while in use:** one that's named as `t.php?src=my+photo.jpg`, or
  only in .md, .csv, .yml, .geojson, .svgz or .htaccess. So is `"café.png"` in a UTF-8 script that
  first writes out `<meta charset="iso-8859-1">`, and one in a page that the host gzips unasked.
- **A file goes up without its image** if SVG names that in `mask="url(…)"`, or with a prefix, as in
  `<svg:image>` or `ns1:href`.

**A release that's blocked or slow**
- A file is held, with no override, for `<img src="t.php/a.jpg">` though t.php is there, for
  `@supports (mask:url(x))`, or for `behavior:url(PIE.htc)`, which is meant from the page.
- A link to `/code`, which many hosts answer with code.html, is reported as broken.
- Every run downloads every redirect again. With 2,000 of them and replies that take 0.2 s, a run
  with nothing to do took 101 s.
- Each file in the build is read into memory whole, so `plan` took 4 GiB for a 4 GiB video.
