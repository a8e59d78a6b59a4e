# Notes

## Open questions about the spec
- **Which hosting interface?** The spec names none. This program assumes a list of files, and GET,
  PUT and DELETE for one file, with ETags. A host has to honor `If-Match` and `If-None-Match`,
  because nothing else can protect an edit that the client makes in the middle of a run. Each site
  is taken to have its own `HOST_URL`. If only the token differs, a mixed-up state folder isn't
  noticed.
- **What is a redirect on such a host?** Here it's a small page with an immediate `meta refresh` and
  a canonical link, since that needs nothing from the host. It isn't an HTTP 301, and only an HTML
  page can have one. A move can't lead to another site. So a page that has redirects can't become a
  redirect to another site until they're said to be gone.
- **May a page's address die when the page leaves the build?** Here it can't until the agency says
  that the page is gone. Until then the page stays live, and is reported as waiting.
- **Is deleting a file a change by the client?** Here it is, so putting it back needs approval.
- **What if the host confirms a file and doesn't keep it,** as some do with .htaccess? That
  looks like a deletion by the client, and is a conflict. The rest of the run goes on.
- **What if a write gets no reply, and the file is later found just as it was before?** Here the
  write is taken not to have landed, and is sent again. If it did land and the client undid it, by
  deleting a new file or by a rollback that brings the old ETag back, their change is lost. The
  alternative is to ask for approval after nearly every interruption.
- **Does rule 1 cover what a stylesheet needs?** Here it's applied to each file, stylesheets too. So
  new files that need each other are held, with their pages, though they could go up before any page
  uses them. But a new page may use a live stylesheet whose image the client has deleted.

## Rules that must always hold
1. A live page never refers to an image or a stylesheet that hasn't arrived.
2. Every redirect reaches a real page in exactly one hop.
3. A file that the client changed on the host is never overwritten or removed without approval.
4. A file is retired only when nothing needs it.
5. A menu never mentions a new page before that page is there.
6. An old address stays alive until the agency says that it's gone.
7. A run can be interrupted anywhere. The other rules still hold, and the next run finishes the job.
8. A run never goes on writing for ever, whatever the host answers.
9. A link to a folder has all the protection of a link to the page that the folder shows.
10. Nothing is written or retired on the strength of a reply that was cut short.

The client can break rules 1 and 2 by editing the host. The publisher reports that, and never adds
to it.

## Other rules
- A link to `team` means the folder team/ unless there's a file of that name. In a move, a name with
  a dot and no last slash, such as `/v1.2`, is only a folder while that has an index page.
- Queries and fragments don't change which file is meant, and other sites aren't checked.
- A menu that links to a folder waits for the page that the folder will show, if that's new. It
  doesn't wait for one that an older index page will hide.
- The build's own index page counts as live when the host has the build's version of it.
- A redirect to a folder outlives an index page that's gone, if the build has its own page there.
- Fonts, scripts, video and icons count as needed, as images and stylesheets do, in HTML, XHTML,
  SVG and CSS.
- A name in a script, a feed, JSON, XML, a server page such as PHP or ASP, a conditional comment, a
  query or an address on another host keeps that file from being retired, but is never reported as
  broken. It has to have a slash or an extension. Unless it ends in a slash or a usual extension, it
  has to be a whole string or element, or follow an `=`.
- Such a name may be meant from its own file or from the top of the site. Unless it's an .html or
  .htm page's, it may also be meant from any page that uses that file.
- A held file holds up the files that need it, and the menus that mention it if it's new. A link to
  a page that isn't in the build, or a file that's kept for the client, holds nothing up.
- New pages that link to each other go up in some order, but all before any live page mentions one.
  New stylesheets that import each other are held, since neither can go first. Old ones are never
  retired, for the same reason.
- A page that has left the build is taken to have moved if exactly one built page has its contents.
  But a .php or .shtml page waits for a move while anything loads it or mentions it, other than by
  a link in HTML or a redirect.
- A page with an immediate `meta refresh` is a redirect, whoever wrote it, unless that only scrolls
  the page or is inside `<noscript>` or `<template>`. One to another site is never rewritten unless
  a move names it.
- When a page is gone, so are the redirects to it. It stays while anything that stays links to it.
- A page can't be both in the build and on the left of a move.
- A file that the client added is left alone, unless the build or a move needs its address, or it's
  a redirect whose page has moved or gone. Then it's a conflict.
- A file that's back to its published contents under a new ETag, as after a restore from a backup,
  counts as published. But if the publisher had set out to change it, that's the client's rollback.
- An approval is good for one write, and lapses as soon as its file is seen to have changed.
- A file on the host that has the build's own contents counts as published. So if the state folder
  is lost, files that differ are conflicts, and files that have left the build are never retired.
- `plan` looks one round ahead. A move that's blocked only by a redirect that's about to be retired
  shows as held, though `publish` goes on to make it.
- Everything in the build is published but `.git`. A build with no pages is refused.
- A file can't be replaced by a folder of the same name in one release, since uploads go first.
- A name that a server could read as `..`, such as `..;a.html`, stops a run that has to send or read
  that file, with exit code 2.
- A state folder belongs to one `HOST_URL`, and one run at a time. A second run stops at once.
- A run stops if the host lists a file that has to be read, and won't send it. A download that has
  no length is repeated until it comes out the same twice, four times at most.
- `--timeout` runs from the first request for a file, so it includes retries and repeats. It also
  includes any time that's spent meanwhile on scanning another file.
- Sending a file has no time limit. If the reply isn't complete a minute plus `--timeout` after the
  last byte, the write counts as unanswered.
- A failed write is tried up to six times. One that the host refuses outright stops the run.
- A run stops if a file is still wrong after the host has confirmed three writes of it.
