# Client Site Publisher

This command is for a web agency whose clients' hosts can only change one file at a time. It
publishes a built static site in an order that keeps the live site working. Images and styles go up
before the pages that use them, and new pages before the menus that mention them. Moved pages leave
redirects, and old files come down once nothing refers to them. The client's own edits are kept, or
merged into each release. Read its [limits](#limits) before you rely on it.

## Try it

Run this from the top of the project. It builds the program, and publishes a small site to a
stand-in host, which needs Python 3. Then it asks what a second release would do.

```sh
stet build
rm -rf tmp/site tmp/live tmp/state
python3 test/folder_host.py tmp/live 8765 &
sleep 1
export HOST_URL=http://127.0.0.1:8765 HOST_TOKEN=demo
options="--address https://example.com --state tmp/state"

mkdir -p tmp/site
echo '<a href="about.html">About us</a>' > tmp/site/index.html
echo '<link rel="stylesheet" href="site.css">' > tmp/site/about.html
echo 'body { color: navy }' > tmp/site/site.css
tmp/main publish tmp/site $options

rm tmp/site/about.html tmp/site/site.css
echo '<a href="team.html">Our team</a>' > tmp/site/index.html
echo '<h1>Our team</h1>' > tmp/site/team.html
echo 'about.html -> team.html' > tmp/moves
tmp/main plan tmp/site --moves tmp/moves $options
kill $!
```

The host keeps the live site in tmp/live. The two runs print these lines:

```
upload site.css
upload about.html
upload index.html
would upload team.html
would redirect about.html -> team.html
would upload index.html
would retire site.css
```

## Using it

`publish BUILD` brings the host up to date, and `plan BUILD` only reports. To resume an interrupted
run, run it again. `HOST_URL` is the host's interface, and `HOST_TOKEN` is its bearer token.

| Option | |
|-|-|
| `--address URL` | Where visitors find the site. Required. |
| `--state DIR` | The record of what was published. Required. Keep one for each site, and keep it between runs. |
| `--moves FILE` | Lines such as `old.html -> /new/` and `sale.html -> gone`. A move needn't be repeated once it's been made. But repeat one that's held, and a `gone` that has to wait, since neither is remembered. |
| `--approve PATH@VERSION` | Overrides one change by the client, as the report spells it. May be repeated. |
| `--skip PATTERN` | Leaves the files that match alone, for this run. May be repeated. See [Skipping](#skipping). |
| `--merge` | Merges the client's edits to HTML and CSS files with the build's changes. See [Merging](#merging). |
| `--copies DIR` | For `plan`. Saves the versions behind each `conflict` and `kept` line. DIR has to be new or empty, and outside the build. |
| `--settle TIME` | How long the host may take to act on a write that it didn't answer. A run waits this long if the last one left such a write. The default is `1m`. |
| `--timeout TIME` | How long the listing, or one download, may take. The default is `10m`. |

A run ends with a line for each thing that's left:

| Line | Meaning |
|-|-|
| `waiting` | The file has left the build, but something refers to it, or it's a page that no move mentions. |
| `kept` | With `--merge`, the file differs from the build's by the client's edits. |
| `skipped` | The file is in the build, and `--skip` matches it. |
| `conflict` | The client changed the file. Merge it, copy their version into the build, or approve losing it. |
| `held` | Publishing the file would break a rule, as when its image is missing. |
| `broken` | A link, an asset or a redirect leads nowhere. |

The exit code is 0 if nothing is left but waiting, kept and skipped files, 1 for any other such
line, 2 for a mistake in the command or its files, and 3 if the run had to stop.

A run stops, without another try, if the listing or a download passes `--timeout`. It also stops if
the listing, or a file on the host that's read for its references, passes 256 MiB. Files that are
only compared, such as videos, may have any size. A build is refused if a file that's read for its
references passes 256 MiB.

## Skipping

A pattern is matched against a file's whole path, from the top of the site. `*` stands for any run
of characters, slashes included. Nothing else is special, and case matters. So `menu.pdf` is one
file, `'drafts/*'` is a folder, and `'*.DS_Store'` covers every folder. A pattern can't be empty, or
begin or end with a slash.

A file that matches, in the build or on the host, isn't uploaded, merged, made a redirect or
retired, even with `--approve`. So if it's already live, it stays live. It gets no `waiting`,
`kept`, `conflict` or `held` line, and only the host's version of it can get a `broken` line.

The rest of the release goes ahead, as far as the rules allow:
- A file is held if it needs a skipped file that the host lacks, or would redirect to one.
- A menu is held if it mentions a new page that's skipped. That includes a sitemap.
- A .php or .shtml page is held if its tags load, by a literal name, a skipped file that's in the
  build and that the host lacks. It gets no `broken` line. A tag that its code prints doesn't count.
  The name may be meant from the page itself, or from one that [plainly includes](#what-a-page-uses)
  it.
- A page can't become a redirect while a skipped redirect leads to it.
- A file isn't retired while either version of a skipped file refers to it.

## Merging

`--merge` covers an .html, .htm, .xhtml or .css file that's in the build, and that the client has
edited. Its *base* is the build's version that `publish` last uploaded, merged, kept or found there.
Every `publish` keeps the bases in the state folder's bases/. If an older state folder has none, the
build's file serves while it's still what was published.

The host's version and the build's are each compared with the base, in pieces that end after a line
feed, `>` or `}`. The result has both sides' changes, and different changes clash unless a piece
that neither side changed lies between them. A change that both made is usually taken once, but it
can be doubled if one side also dropped a line nearby.

- **Lining up.** As many pieces as possible count as unchanged. Where that leaves a choice, it works
  from the top, and takes the first of these steps that loses none of them: go on adding after an
  addition or a replacement, or removing after a removal; keep a piece; replace one; remove one; add
  one. So among identical blocks, an edit can be taken for one to the block's twin.
- **The limit.** Each of the three versions may have 210,000 pieces and 16 MiB. Any file of 200 KB
  is within that, however much has changed, and a merge at the limit takes about 4 seconds. There's
  no limit while the build's version is still the base, since there's nothing to work out.

A result that differs from the host's version goes up as `merge PATH`, in the order that its own
references call for, and may be held. It's still the client's work: later releases merge it again,
and without `--merge` it's a conflict, until it's just the build's version. `--approve` outranks
`--merge`, and uploads the build's version.

It's a conflict if the changes clash, the client added or deleted the file, it has left the build,
any version or the result is a redirect, there's no base, or it's past the limit. If the client
edits a file after a write that was never confirmed, either version may be the base, and it's a
conflict unless both give the same result.

`plan --copies DIR` saves the host's version as DIR/client/PATH and the base as DIR/base/PATH, where
those exist. Only the four kinds of file above have a base. While it runs, DIR/downloads holds all
that it downloads. A copy that can't be saved stops the run.

## Pages

Files that end in .html, .htm, .xhtml, .php or .shtml are pages. One that leaves the build waits
until a move gives its fate, unless it has only been renamed. Any of them may be on either side of a
move. A redirect is a small page with an immediate `meta refresh` and a canonical link, and not an
HTTP 301.

- Names in .php and .shtml pages needn't be literal. They keep files from being retired, but a
  missing one isn't reported, and holds nothing unless it's in the build and is held or
  [skipped](#skipping).
- Such a page only counts as a redirect if its refresh comes before any code. One that the code
  makes, as with `header("Location: …")`, isn't seen.
- *Server code* means those two kinds of page, and also .phtml, .inc, .shtm, .asp, .aspx, .jsp and
  .cfm files. Those other kinds are read for names too, but aren't pages.

## What a page uses

A page uses whatever its scripts, data and included server code use, however long the chain. A name
in any of those, for a file that isn't a page, may be meant from that page, or from an HTML page's
`<base>`. So `img/a.png` in a script that shop/sale.html imports by way of another keeps
shop/img/a.png. The folders above are tried too.

A link isn't a use. Since an include can be written in any way, **a script, a data file or a file of
server code counts as used wherever it's named, except in a link in a page's own markup.** A link
that code prints or follows, or that data lists, counts as a use too. So a file may wait although no
page shows it.

An HTML file's name is a link, unless code has it after `include`, `require`, `readfile`, `fetch`,
`load`, `get` or `GET`, in the same call or statement. Then it's used like included server code.

## Folders

A folder shows the first of index.html, index.htm and index.php that it has. That goes for links,
embedded files, scripts, redirects and moves, with or without the last slash. If a folder has none
of them, the report names index.html.

- On the left of a move, a folder means the page that it shows on the host when the run begins. It's
  refused if the build has an index page there.
- On the right, it means the build's index page, if there is one.

A link to a folder keeps the page that it shows, even one that's said to be gone, until the build's
own index page is live there. So to replace contact/index.html by contact/index.php, write
`contact/index.html -> gone`. Until then the old page hides the new one.

## The host's interface

src/host.stet is the only module that knows it. A host has to honor `If-Match` and `If-None-Match`,
because nothing else can protect an edit that the client makes in the middle of a run.

| Call | Response |
|-|-|
| `GET /files` | `{"files": [{"path": "img/a.png", "etag": "\"7\""}]}`, with every file and its strong ETag |
| `GET /files/PATH` | The file and its ETag, or 404 once it's no longer listed. Without an ETag, the listing's is taken to apply |
| `PUT /files/PATH`, with `If-Match` or `If-None-Match: *` | 200, 201 or 204 once the whole file is live, or 412 |
| `DELETE /files/PATH`, with `If-Match` | 200 or 204, or 412 |

## What's proved

A run *surveys* the host, makes a *plan*, and sends a *round* of writes, until nothing is left. Its
*record*, in the state folder, says which versions it published. A file *needs* the images, styles,
fonts and scripts that its HTML, SVG or CSS loads. The proofs take the options, the moves, the
latest survey and each file's references as given. `stet prove` checks them.

- **Every write is checked first,** against the survey and the writes since. One that passes leaves
  no file without something that it needs, and no redirect without a real page one hop away, unless
  another file was like that already. A file from the build is also checked to be as it was scanned.
- **A plan never retires a file** that's in the build, or one that the build, a merge's result or a
  file that stays refers to by its own name. If the build or a file that stays names a folder, the
  plan only retires the page that it shows when the build's own index page there is live or going
  up. It retires no page at all unless the moves say that some page is gone.
- **A plan lists every missing asset, dead link and bad redirect** on the site that it expects to
  leave.
- **A file is only changed if the host has what the record says,** or an approval names that file
  and version, by 12 hex digits of a hash, or the change is its merge. Every write tells the host to
  refuse it if the file is any other version. A confirmed write uses up its approval.
- **A version only comes to count as published** if the publisher built it, set out to send it
  unmerged, or already had its contents on record. A file only leaves the record if the publisher
  set out to remove it.
- **A merge takes each side's version of the sections that it changed,** once the three versions are
  cut into sections that leave out no byte. Nothing is merged without `--merge`, and then only an
  HTML, XHTML or CSS file that's in the build, on the host and on record.
- **A skipped file is never written or removed,** and `plan` never writes to the host.
- **The record is saved before each round and after each confirmed write.** If a run may have left
  a write unanswered, the record says so, and the next `publish` waits before it surveys.
- **`publish` takes a limited number of rounds,** whatever the host answers. Scanning a file,
  parsing the moves and making a plan always end.

## What's only tested

Take everything else as only tested. That includes a run doing its job at all, since most of the
proofs would hold of one that changed nothing. These are the main jobs that have no proof:

- The program has to read its options, patterns and moves, the host's answers and its saved record
  correctly. It has to notice a download that's cut short or a write that's in doubt, and keep to
  the limits on time and size.
- It has to tell which files are pages and what each refers to, also by way of other files, and to
  keep each version and its references with the right file.
- It has to send new pages before menus, hold the right files, and work out which pages were
  renamed or are gone, and where older redirects now lead.
- A merge has to start from the right base and the surveyed version, and line them up as
  [Merging](#merging) says. A `kept` file that needed no upload has to have the build's changes.
- A plan has to expect the right site, and a run has to carry out and report just what it planned,
  save the right copies, wait long enough, resume, and give the right exit code.

`stet test --scripts` runs the tests. Those in src/stories run the program against a fake host that
checks the rules after every write, through random histories, kills, power cuts and lost or late
calls. Others compare redirects, folders, merges, patterns and chains of files with simple models.
The scripts in test/ try the built program on sites of 2,000 pages, on replies that never end, and
on the largest files.

## Limits

Most of these can leave a wrong site although the run exits 0.

### Known bugs
- A page that's renamed to an address where the host keeps another page, a skipped one or the
  client's, is redirected to that other page. If it's skipped, the run exits 0.
- With `a.html -> /shop/` and `shop/index.html -> gone`, a.html is retired although the client's
  shop/index.php keeps /shop/ alive. The run exits 0, and running it again makes the redirect.
- A rare mix of redirects, a folder with several index pages and a held page makes `plan` and
  `publish` panic, with exit code 101. Nothing goes up.
- A redirect to the top of the site is right, but is reported with nothing after its arrow.

### Merges can be wrong
- A line that both sides added can be doubled, if one of them also dropped a line nearby. If one
  side edits the start of a row that the other removes, the edit can land in a row that begins
  alike.
- A merge knows nothing of HTML, CSS or encodings, so changes that don't clash can still spoil a
  page.
- If the client saves a page that they opened before a release, or the host confirms a merge and
  drops it, the loss of the build's changes is kept as the client's edit.

### References can be missed
- A file that's in use is retired if its name is put together as a script runs. That includes PHP's
  `__DIR__ . "/top.php"`, which is taken to be at the top of the site. The same goes for a name that
  depends on a `<base>` in server code, or on the stylesheet that uses a CSS variable.
- Files with no extension aren't read, and nor are such kinds as .md, .csv, .yml, .geojson, .svgz
  and .htaccess. So nothing waits or is kept for what they name.
- It misses a playlist's .ts segments, a `+` for a space in a query, a name like `café.png` in a
  UTF-8 script that writes out another charset, and all of a page that the host gzips unasked.
- A .php or .shtml page goes up although a file that it loads is nowhere to be found. So does an SVG
  that names the file in `mask="url(…)"`, or with a prefix, as in `<svg:image>` or `ns1:href`.

### Addresses can be lost or hidden
- A move to a page that calls `header("Location: …")` takes two hops. A move to a redirect loses
  that redirect's query or port.
- One index page can hide another with no warning. An old redirect or the host's placeholder hides
  the build's index.php, and a new index.html hides the client's.
- Nothing says that an address is dead if the client deletes its redirect. An unlinked file that
  isn't a page, such as contact.aspx or brochure.pdf, is retired with no move asked for.

### Files can stay or go unexpectedly
- A skipped file that's live stays live, even a .env, and gets no line once it has left the build.
- The client's file can come to count as published if a run skips the build's identical copy. A
  later run may then retire it.
- A failed build whose only page is skipped isn't refused, so the site's unlinked files are retired.
- If the state folder is lost, files that have left the build stay live, with no line. Files that
  differ from the build's are conflicts.
- Each site needs its own `HOST_URL`. If only the token differs, a mixed-up state folder isn't
  noticed, and the wrong site gets the build's new files.

### The host can't tell it everything
- A download that has no length, and is cut off at the same byte twice running, looks whole.
- If a write is never confirmed, and the client puts back just what was there before, with the same
  ETag or as no file at all, that looks like a write that didn't land, and it's sent again. A host
  that carries out such a write late can undo their change in the same way.

### Harm that's reported, but not prevented
A write can only depend on its own file. So a page can lose an image if the client starts to use it
during the final removals or deletes it during the uploads, or if the host confirms it and drops it.
