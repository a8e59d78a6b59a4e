# Client Site Publisher

Publishes a built static site to a host that changes one file at a time. Images and styles go up
before the pages that use them, and new pages before the menus that mention them. Moved pages leave
redirects, old files come down once nothing refers to them, and the client's own edits are kept.

## Try it

`stet build` writes the program to tmp/main. This publishes to a stand-in host, in tmp/live:

```sh
python3 test/folder_host.py tmp/live 8765 &
export HOST_URL=http://127.0.0.1:8765 HOST_TOKEN=demo
options="--address https://example.com --state tmp/state"

mkdir -p tmp/site
echo '<a href="about.html">About us</a>' > tmp/site/index.html
echo '<link rel="stylesheet" href="site.css">' > tmp/site/about.html
echo 'body { color: navy }' > tmp/site/site.css
tmp/main publish tmp/site $options

rm tmp/site/about.html tmp/site/site.css
echo '<a href="team.html">Our team</a>' > tmp/site/index.html
echo '<h1>Our team</h1>' > tmp/site/team.html
echo 'about.html -> team.html' > tmp/moves
tmp/main plan tmp/site --moves tmp/moves $options
kill $!
```
```
upload site.css
upload about.html
upload index.html
would upload team.html
would redirect about.html -> team.html
would upload index.html
would retire site.css
```

## Using it

`publish BUILD` brings the host up to date, and `plan BUILD` only reports. To resume an interrupted
run, run it again. `HOST_URL` is the host's interface, and `HOST_TOKEN` is its bearer token.

| Option | |
|-|-|
| `--address URL` | Where visitors find the site. Required. |
| `--state DIR` | The record of what was published. Required. Keep one for each site, and keep it between runs. |
| `--moves FILE` | Lines such as `old.html -> /new/` and `sale.html -> gone`. Earlier releases' moves needn't be repeated. |
| `--approve PATH@VERSION` | Overrides one change by the client, as the report spells it. May be repeated. |
| `--settle TIME` | How long the host may take to act on a write that it didn't answer. A run waits this long if the last one left such a write. The default is `1m`. |

A run ends with a line for each thing that's left:

| Line | Meaning |
|-|-|
| `waiting` | The file has left the build, but something refers to it, or it's a page that no move mentions. |
| `conflict` | The client changed the file. Copy their version into the build, or approve losing it. |
| `held` | Publishing the file would break a rule, as when its image is missing. |
| `broken` | A link, an asset or a redirect leads nowhere. |

The exit code is 0 if nothing is left but waiting files, 1 for any other such line, 2 for a mistake
in the command or its files, and 3 if the run had to stop.

## The host's interface

src/host.stet is the only module that knows it.

| Call | Response |
|-|-|
| `GET /files` | `{"files": [{"path": "img/a.png", "etag": "\"7\""}]}`, with every file and its strong ETag |
| `GET /files/PATH` | The file |
| `PUT /files/PATH`, with `If-Match` or `If-None-Match: *` | 200, 201 or 204 once the whole file is live, or 412 |
| `DELETE /files/PATH`, with `If-Match` | 200 or 204, or 412 |

## What's proved, and what's tested

Proved, of the site as it was last surveyed and of the references that the scanner found:
- A change that the rules allow never leaves a file without something that it needs, or a redirect
  without a real page one hop away, unless that was so already in a file that it doesn't touch.
- Leave to change a file is given exactly when the host's version is the one on record as published,
  or has been approved. Every write tells the host to refuse it if the file is any other version.
- `plan` never writes to the host.

Checked on every call, and proved not to be skipped:
- Each upload and removal is one that those rules allow.
- A file that's read from the build for uploading has the hash that it had when it was scanned.

Only tested: finding references, keeping the record of what was published, the order of pages and
menus, merging redirects, keeping the files that are only linked to or mentioned, the report, and
resuming. The tests run the program against a fake host that checks the rules after every write,
through random histories of releases and client edits, and through kills, power cuts and lost or
late calls. Scripts run the built program on a site of 2,000 pages.

Two things are beyond it. It can't see a file name that a script puts together as it runs. And the
host can only make a write depend on that one file, so if the client starts to use an old image
during the final removals, or deletes one during the uploads, that's reported and not prevented.
