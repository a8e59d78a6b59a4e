# Notes

## Rules that must always hold
These hold after every write, and with any options. A merged file obeys them by what the result
refers to, and a link to a folder counts as a link to the page that the folder shows.

**Visitors**
1. A live page never refers to an image or a stylesheet that hasn't arrived.
2. Every redirect reaches a real page in exactly one hop.
3. A menu never mentions a new page before that page is there.
4. A file is retired only when nothing needs it, even by way of several other files.
5. An old address stays alive until the agency says that it's gone.

**The client's work**

6. A file that the client changed on the host is never overwritten or removed without approval.
   `--merge` only approves a version that has their edits. No edit is lost by a merge, a later
   release, an interrupted run or its being made during a run, unless `--approve` names that
   version.
7. A conflict's copy is the very version that its `--approve` names, and no copy is saved outside
   the folder that was given.

**Runs**

8. A run never writes or removes a skipped file on the host.
9. A run can be interrupted anywhere, and the next run finishes the job.
10. A run never goes on writing for ever, whatever the host answers.
11. Nothing is written or retired on the strength of a reply that was cut short.

The client can break rules 1 and 2 by editing the host. The publisher reports that, and never adds
to it. README.md's limits say where the program is known to fall short.

## Other rules

### The build
- Everything in the build is published but `.git` and what's skipped.
- A build with no pages is refused. Skipped files count for this, and for the limit of 256 MiB.
- A file can't be replaced by a folder of the same name in one release, since uploads go first.

### References
- Fonts, scripts, video and icons count as needed, as images and stylesheets do, in HTML, XHTML,
  SVG and CSS. A stylesheet's line ends make no difference.
- Queries and fragments don't change which file is meant. A link to `team` means the folder team/
  unless there's a file of that name.
- A name in a script, a feed, JSON, XML, a file of server code, a conditional comment, a query or an
  address on another site keeps that file from being retired, but is never reported as broken. It
  has to have a slash or an extension. Unless it ends in a slash or a usual extension, it has to be
  a whole string or element, or follow an `=`.
- Such a name may be meant from its own file or from the top of the site. If it's for a .php,
  .shtml or .xhtml page, it may also be meant from a page that runs that file directly.
- An address on another site isn't checked and never holds a file, and nor does any piece of one,
  such as a value in its query. It may be our CDN's, so a new file that it names still goes up
  first. It's taken to run to a space, a quote or a closing bracket that it didn't open.

### Order and holds
- A held file holds up the files that need it, and the menus that mention it if it's new. A sitemap
  or a search index counts as a menu.
- A link holds nothing up if it's to a page that isn't in the build, a file that's kept for the
  client, a skipped file that isn't a page, or a skipped page that the client deleted.
- A menu that links to a folder waits for the page that the folder will show, if that's new. It
  doesn't wait for one that an older index page will hide.
- New pages that link to each other go up in some order, but all before any live page mentions one.
- Rule 1 applies to each file by itself. So a new page may use a live stylesheet whose image the
  client has deleted. New files that need each other are held, with their pages, since neither can
  go first. Old ones are never retired, for the same reason.
- `plan` looks one round ahead. A move that's blocked only by a redirect that's about to be retired
  shows as held, though `publish` goes on to make it. A file may likewise show as waiting for a use
  that's about to end.

### Moves and redirects
- A page with an immediate `meta refresh` is a redirect, whoever wrote it, unless that only scrolls
  the page or is inside `<noscript>` or `<template>`. One to another site is never rewritten unless
  a move names it.
- A page can't be both in the build and on the left of a move.
- A move to nowhere is held. That includes a move to a redirect that has gone with its page.
- A move can't lead to another site. So a page that has redirects can't become a redirect to another
  site until they're said to be gone, and nothing links to them, not even that page.
- When a page is gone, so are the redirects to it. It stays while anything that stays links to it.
- A redirect that's gone but has to wait follows its page's move meanwhile. So if only the old page
  links to it, one run rewrites it and then retires it. If it's the client's, that's a conflict.

### Renames
- A page that has left the build is taken to have moved if exactly one built page has its contents.
- It waits for a move instead while server code or a script names it, on the host or in the build.
  In HTML, that covers a `<script>`, a handler such as `onload`, and `<!--#include`. It doesn't
  cover JSON or a template in a `<script>`, a redirect, or a folder's address on another site.
  The name may be meant from any page that uses the code.
- A .php or .shtml page also waits while anything loads it or mentions it, other than by a link in
  HTML or a redirect.

### Folders
- In a move, a name with a dot and no last slash, such as `/v1.2`, is only a folder while that has
  an index page.
- If a folder has two index pages and `/f/ -> gone` stays in the moves file, one run retires the
  first, and the next the second.
- A redirect to a folder outlives an index page that's gone, if the build has its own page there.
- The build's own index page counts as live when the host has the build's version of it, or with
  `--merge`, the result of merging that.

### The client's changes
- Deleting a file is a change by the client, so putting it back needs approval. A file that the host
  confirms and doesn't keep, as some do with .htaccess, looks the same. The rest of the run goes on.
- A file that the client added is left alone, unless the build or a move needs its address, or it's
  a redirect whose page has moved or gone. Then it's a conflict.
- A file on the host counts as published if it has the build's own contents. So does one that's back
  to its published contents under a new ETag, as after a restore from a backup. But if the publisher
  had set out to change that one, it's the client's rollback.
- An approval is good for one write, and lapses as soon as its file is seen to have changed. One
  that has lapsed doesn't stop a merge.

### Merging
- A file that the client edited has a base even once it has left the build, or they've deleted it.
  A held merge leaves the base as it was. A redirect that the publisher made has none.
- A base that's missing or damaged is no base, unless the build has those contents.
- A merged file that the client changes to just its base counts as published. One that they roll
  back to any earlier version is theirs.
- The build's version of a merged file keeps files from being retired, as well as the result. Broken
  links go by the result.

### Skipping
- A reference to a skipped file that the host lacks is broken, even if that file is in the build.
- Moves are worked out as if nothing were skipped. So older redirects to a skipped page follow its
  move, and a page that's renamed to a skipped address is held until the host has a page there.
- A skipped file is only downloaded if it's read for its references.

### The host and the state folder
- A state folder belongs to one `HOST_URL`, and one run at a time. A second run stops at once.
- A run stops if the host lists a file that has to be read, and won't send it. A download that has
  no length is repeated until it comes out the same twice, four times at most.
- A name that a server could read as `..`, such as `..;a.html`, stops a run that has to send or read
  that file, with exit code 2.
- `--timeout` runs from the first request for a file, so it includes retries and repeats. It also
  includes any time that's spent meanwhile on scanning another file.
- Sending a file has no time limit. If the reply isn't complete a minute plus `--timeout` after the
  last byte, the write counts as unanswered.
- A failed write is tried up to six times. A run stops if the host refuses one outright, or if a
  file is still wrong after the host has confirmed three writes of it.
