// Runs with --skip.
import server/scenarios { CommandResult, Peers, checkpoint, wait, write_file }
import ../fake_host { FakeHost }
import ./commands {
  approval_in, expect_conflict, expect_live, expect_no_writes, forgotten_files, preview, publish,
  publish_cleanly, saved_copies, with_host, write_build,
}
import ./shop { kept, open_shop, shop }

with scenarios
with Peers = FakeHost.new()

test "skipped files stay off the host, and their broken links aren't reported" {
  with_host(() => {
    write_build("site", [
      (".env", "private"),
      ("img/.DS_Store", "private"),
      ("drafts/a/b.html", `<img src="nope.png">`),
    ])
    expect publish("site --skip .env --skip '*.DS_Store' --skip 'drafts/*'") == CommandResult {
      stdout: "upload index.html\nskipped .env\nskipped drafts/a/b.html\nskipped img/.DS_Store\n",
    }

    expect Peers.paths() == ["index.html"]
  })
}

test "a link to another site doesn't wait for a skipped page that has the same path" {
  with_host(() => {
    write_build("site", [
      ("index.html", `<a href="https://wordpress.org/blog/">Blog</a>`),
      ("blog/index.html", "Draft"),
    ])
    expect publish("site --skip 'blog/*'")
      == CommandResult { stdout: "upload index.html\nskipped blog/index.html\n" }
  })
}

test "a script doesn't wait for a skipped page because of another site's address in a comment" {
  with_host(() => {
    write_build("site", [
      ("a.js", "/* See https://wordpress.org/blog/ */"),
      ("blog/index.html", "Draft"),
    ])
    expect publish("site --skip 'blog/*'")
      == CommandResult { stdout: "upload a.js\nupload index.html\nskipped blog/index.html\n" }
  })
}

test "a server page waits for its skipped stylesheet, and keeps its old one" {
  with_host(() => {
    write_build("first", [("1.css", `a{}`), ("c.php", `<link rel="stylesheet" href="1.css">`)])
    publish_cleanly("first")
    write_build("next", [("2.css", `b{}`), ("c.php", `<link rel="stylesheet" href="2.css">`)])
    expect expect_no_writes("next --skip 2.css") == CommandResult {
      exit_code: 1,
      stdout: "waiting 1.css: c.php refers to it\nskipped 2.css\nheld c.php: waits for 2.css\n",
    }

    expect publish("next") == CommandResult { stdout: "upload 2.css\nupload c.php\nretire 1.css\n" }
  })
}

test "a server page that only links to a skipped file goes up" {
  with_host(() => {
    write_build("site", [("m.pdf", "M"), ("c.php", `<a href="m.pdf">m</a>`)])
    expect publish("site --skip m.pdf")
      == CommandResult { stdout: "upload c.php\nupload index.html\nskipped m.pdf\n" }
  })
}

test "the client's file is no conflict while it's skipped, and --skip outranks --approve" {
  with_host(() => {
    write_build("site", [("index.html", "<h1>Shop</h1>"), ("menu.pdf", "A")])
    publish_cleanly("site")
    Peers.client_saves("menu.pdf", "B")
    write_build("site", [("index.html", "<h1>Store</h1>"), ("menu.pdf", "C")])
    expect publish("site --skip menu.pdf")
      == CommandResult { stdout: "upload index.html\nskipped menu.pdf\n" }

    run = expect_no_writes("site")
    expect_conflict(run, "menu.pdf", "the client edited it")
    expect publish("site {approval_in(run)} --skip menu.pdf")
      == CommandResult { stdout: "skipped menu.pdf\n" }
    expect Peers.contents("menu.pdf") == "B"
  })
}

test "a skipped file is only made a redirect, or retired, by a later run" {
  with_host(() => {
    write_build("first", [("old.html", "Old"), ("old.png", "P")])
    publish_cleanly("first")
    write_build("next")
    write_file("next.moves", "old.html -> index.html")
    expect expect_no_writes("next --moves next.moves --skip 'old.*'") == CommandResult {}
    expect publish("next --moves next.moves")
      == CommandResult { stdout: "redirect old.html -> index.html\nretire old.png\n" }
  })
}

test "a plan has one line for each file in the build that a pattern matches" {
  with_host(() => {
    write_build("site", [("a.map", ""), ("js/a.map", ""), ("B.MAP", ""), ("a.map.txt", "")])
    (options, skipped) = each(
      ("--skip a.map", "a.map"),
      ("--skip '*.map' --skip 'js/*'", "a.map js/a.map"),
      ("--skip 'a.ma?'", ""),
      ("--skip '*'", "B.MAP a.map a.map.txt index.html js/a.map"),
    )
    lines = skipped.words().map(path => "skipped {path}")
    run = preview("site {options}")
    expect run.exit_code == 0 and run.stdout.lines().size == 5
    others = run.stdout.lines().filter(line => not line.starts_with("would upload "))
    expect others.map(line => Text(line)) == lines
  })
}

test "a skipped file isn't merged, kept or copied, and a later run merges it as usual" {
  with_host(() => {
    open_shop()
    skipped = "skipped index.html\n"
    expect expect_no_writes("first --merge --skip index.html") == CommandResult { stdout: skipped }
    expect publish("next --merge --skip index.html")
      == CommandResult { stdout: "upload b.css\nwaiting a.css: index.html refers to it\n{skipped}" }

    expect preview("next --merge --copies seen --skip index.html").exit_code == 0
    expect saved_copies() == []
    expect publish("next --merge")
      == CommandResult { stdout: "merge index.html\nretire a.css\n{kept}" }
    expect Peers.contents("index.html") == shop("b.css", "Shop", "9-6")
  })
}

test "skipped files are listed after the kept ones, and before the problems" {
  with_host(() => {
    open_shop()
    write_file("first/menu.html", `<a href="draft.html">`)
    write_file("first/draft.html", "Soon")
    expect expect_no_writes("first --merge --skip draft.html") == CommandResult {
      exit_code: 1,
      stdout: """
        {kept}skipped draft.html
        held menu.html: waits for draft.html
        broken menu.html: links to draft.html, which isn't on the host

        """,
    }
  })
}

test "a skipped file is only downloaded if it's read for its references" {
  with_host(() => {
    publish_cleanly("one")
    write_file("two/.env", "ours")
    Peers.client_saves(".env", "theirs")
    Peers.client_saves("about.html", `<img src="img/one.png">`)
    since = checkpoint()
    run = publish("two --moves two.moves --skip .env --skip about.html")
    expect run.exit_code == 0 and since.outgoing_calls("GET /files/.env").is_empty()
    expect run.stdout.ends_with("waiting img/one.png: about.html refers to it\nskipped .env\n")
  })
}

test "whatever interrupts a run, the next can skip its files, and the one after finishes it" {
  set_time_limit(120s)
  with_host(() => {
    publish_cleanly("one")
    _ = simulate(() => publish("two --moves two.moves"))
    wait(1m)  // A write that the host has yet to carry out can't be called back.
    expect expect_no_writes("two --moves two.moves --skip '*'").exit_code == 0
    run = publish("one")
    expect (run.exit_code, run.stderr) == (0, "")
    expect_live("one")
    expect forgotten_files("one", run) == []
  })
}
