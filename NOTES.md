# Notes

## Open questions about the spec
- **Which hosting interface?** The spec names none. This program assumes a list of files, and GET,
  PUT and DELETE for one file, with ETags. A host has to honor `If-Match` and `If-None-Match`,
  because nothing else can protect an edit that the client makes in the middle of a run.
- **What is a redirect on such a host?** Here it's a small page with an immediate `meta refresh` and
  a canonical link, since that needs nothing from the host. It isn't an HTTP 301, and only an HTML
  page can have one.
- **May a page's address die when the page leaves the build?** Here it can't until the agency says
  that the page is gone. Until then the page stays live, and is reported as waiting.
- **Is deleting a file a change by the client?** Here it is, so putting it back needs approval.

## Rules that must always hold
1. A live page never refers to an image or a stylesheet that hasn't arrived.
2. Every redirect reaches a real page in exactly one hop.
3. A file that the client changed on the host is never overwritten or removed without approval.
4. A file is retired only when nothing needs it.
5. A menu never mentions a new page before that page is there.
6. An old address stays alive until the agency says that it's gone.
7. A run can be interrupted anywhere. The other rules still hold, and the next run finishes the job.

The client can break rules 1 and 2 by editing the host. The publisher reports that, and never adds
to it.
