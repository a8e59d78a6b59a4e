// These tests run the real main against a fake host, which checks the rules at every write.
import random
import shlex
import tasks
import server/scenarios {
  Behavior, set_peer_behavior, start_command, wait, wait_for, CommandResult, Peers, checkpoint,
  peer_address, run_command, main_host, read_file, set_peer, write_file,
}
import ./document { hash_of }
import ./fake_host { FakeHost }
import ./random_sites { Release, images, pages, pick, random_page, random_release, styles }
import ./samples { redirect_to }

with scenarios
with Peers = FakeHost.new()

// Each release is in a folder of its own.
const releases: List<(Text, Text)> = [
  ("one/index.html", `<link rel=stylesheet href="one.css"><a href="about.html">`),
  ("one/about.html", `<link rel=stylesheet href="one.css"><a href="./">`),
  ("one/one.css", `body { background: url("img/one.png") }`),
  ("one/img/one.png", "one"),
  ("two/index.html", `<link rel=stylesheet href="two.css"><a href="team/">`),
  ("two/team/index.html", `<link rel=stylesheet href="../two.css"><a href="../">`),
  ("two/two.css", `body { background: url("img/two.png") }`),
  ("two/img/two.png", "two"),
  ("two.moves", "about.html -> team/"),
  ("three/index.html", `<link rel=stylesheet href="two.css"><a href="people.html">`),
  ("three/people.html", `<link rel=stylesheet href="two.css"><a href="./">`),
  ("three/two.css", "body \{}"),
  ("three.moves", "team/ -> people.html"),
]

fn with_host(story: fn()) {
  variables: [Str] = ["HOST_URL={peer_address("host")}", "HOST_TOKEN=placeholder-token"]
  scenarios.run(main, autostart: false, settings: variables, () => {
    for (path, contents) in releases { write_file(path, contents) }
    story()
  })
}

const site_options = "--address https://example.com --state state"

fn publish(arguments: Str) -> CommandResult { run_command("publish {arguments} {site_options}") }

fn preview(arguments: Str) -> CommandResult { run_command("plan {arguments} {site_options}") }

fn publish_cleanly(arguments: Str) {
  run = publish(arguments)
  expect (run.exit_code, run.stderr) == (0, "")
}

fn expect_no_writes(arguments: Str, command: Str = "publish") -> CommandResult {
  _ = Peers.take_writes()
  run = run_command("{command} {arguments} {site_options}")
  expect Peers.take_writes() == []
  run
}

fn expect_conflict(run: CommandResult, path: Str, reason: Str) {
  expect run.exit_code == 1
    and run.stdout.contains("conflict {path}: {reason}; to override, --approve {path}@")
  expect not run.stdout.contains("kept {path}")
}

// Runs a command on the build in site/, with no HOST_URL. So that's the complaint about a command
// that has nothing else wrong with it. There's also a folder called full/, which has to stay as it
// is.
fn expect_refused(command: Str, options: Str, complaint: Str) {
  scenarios.run(main, autostart: false, () => {
    write_build("site")
    write_file("full/notes.txt", "Mine\n")
    run = run_command("{command} site {options}")
    expect (run.exit_code, run.stdout) == (2, "") and run.stderr.contains(complaint)
    expect read_file("full/notes.txt") == "Mine\n"
  })
}

// Writes a build, which has a plain index.html unless it's given a front page.
fn write_build(folder: Str, files: [(Str, Str)] = []) {
  if not files.any(file => file.0.starts_with("index.")) {
    write_file("{folder}/index.html", "Home")
  }

  for (path, contents) in files { write_file("{folder}/{path}", contents) }
}

// Has the host store a run's version of a file, and kills the run before the host answers.
fn kill_during_write_of(path: Str, arguments: Str) {
  earlier = Peers.contents(path)
  since = checkpoint()
  set_peer_behavior("host", Behavior { path: "/files/{path}", response: :slow(5s) })
  process = start_command("publish {arguments} {site_options}")
  wait_for(30s, () => not since.outgoing_calls("PUT /files/{path}").is_empty())
  process.signal(:kill)
  _ = process.wait_for_exit(1s)
  wait(5s)
  expect Peers.contents(path) != earlier and not process.stdout().contains(" {path}")
  set_peer_behavior("host", Behavior { path: "/files/{path}" })
}

// Returns the option that the report suggests for its first conflict.
fn approval_in(run: CommandResult) -> Text {
  rest = run.stdout.cut_text("to override, ").1 else panic("there's a conflict")
  rest.cut('\n').0
}

test "a site goes up in link order, and a second run only lists the host" {
  with_host(() => {
    expect publish("one") == CommandResult {
      stdout: "upload img/one.png\nupload one.css\nupload about.html\nupload index.html\n",
    }

    expect Peers.contents("img/one.png") == "one"

    since = checkpoint()
    expect publish("one") == CommandResult {}
    expect since.outgoing_calls("").size == 1
  })
}

test "the client's edit is kept until that very version is approved" {
  with_host(() => {
    publish_cleanly("one")
    Peers.client_saves("index.html", "Closed on Monday")
    first = publish("one")
    expect first.exit_code == 1
    expect first.stdout.starts_with("conflict index.html: the client edited it; to override, ")

    Peers.client_saves("index.html", "Closed on Tuesday")
    second = publish("one {approval_in(first)}")
    expect second.exit_code == 1 and Peers.contents("index.html") == "Closed on Tuesday"

    Peers.approve_losing("index.html")
    expect publish("one {approval_in(second)}") == CommandResult { stdout: "upload index.html\n" }
  })
}

test "an approval is good for one write, so a second deletion in the same run is kept" {
  with_host(() => {
    publish_cleanly("one")
    Peers.client_deletes("about.html")
    Peers.client_deletes_during_run("about.html", :after_write_of("about.html"))
    run = publish("one --approve about.html@deleted")
    expect run.stdout.starts_with("upload about.html\nconflict about.html: the client deleted it;")
    expect Peers.contents("about.html") is none
  })
}

test "an approval is used up by a write that wasn't confirmed, once that's seen to have landed" {
  with_host(() => {
    publish_cleanly("one")
    Peers.client_deletes("about.html")
    write_file("one/index.html", `New <a href="about.html">`)
    Peers.botch_next_reply()
    Peers.client_deletes_during_run("about.html", :after_write_of("index.html"))
    run = publish("one --approve about.html@deleted")
    expect run.stdout.starts_with("upload index.html\nconflict about.html: the client deleted it;")
    expect Peers.contents("about.html") is none
  })
}

test "on a host that already has a site, only the files that differ are conflicts" {
  with_host(() => {
    Peers.client_saves("img/one.png", "one")
    Peers.client_saves("about.html", "By another agency")
    run = publish("one")
    expect run.stdout.starts_with(
      "upload one.css\nupload index.html\nconflict about.html: the client added it;"
    )
  })
}

test "a host that's restored from a backup has no conflicts, and its old files are retired" {
  with_host(() => {
    publish_cleanly("one")
    Peers.renew_etags()
    publish_cleanly("two --moves two.moves")
    expect Peers.contents("img/one.png") is none
  })
}

test "an image that the client puts back as soon as it's retired is theirs" {
  with_host(() => {
    Peers.add_quirk(:etags_follow_contents)
    publish_cleanly("one")
    Peers.client_saves_during_run("img/one.png", "one", :after_write_of("img/one.png"))
    publish_cleanly("two --moves two.moves")
    expect Peers.contents("img/one.png") == "one"
  })
}

test "a redirect that the client added follows its page once that's approved" {
  with_host(() => {
    publish_cleanly("one")
    Peers.client_saves("staff.html", redirect_to("about.html"))
    run = publish("two --moves two.moves")
    Peers.approve_losing("staff.html")
    publish_cleanly("two --moves two.moves {approval_in(run)}")
    expect Peers.redirect("staff.html") == "team/index.html"
  })
}

test "a name that the client chose can't send commands to the terminal" {
  with_host(() => {
    Peers.client_saves("news.html", `<a href="%1B[2Jsale.html">`)
    run = publish("one")
    expect run.stdout.contains("[2Jsale.html") and not run.stdout.contains("\u{1b}")
  })
}

test "the report's approval can be pasted into a shell, whatever the client has called the file" {
  with_host(() => {
    name = each("our team.html", "Ann's.html", "$(date) #1.html", "--a.html")
    publish_cleanly("one")
    Peers.client_saves(name, redirect_to("about.html"))
    approval = approval_in(publish("two --moves two.moves"))
    words = shlex.split(approval) else []
    expect words.join("=").cut('@').0 == "--approve={name}"

    Peers.approve_losing(name)
    publish_cleanly("two --moves two.moves {approval}")
  })
}

test "one client's state folder can't be used for another's host" {
  with_host(() => {
    publish_cleanly("one")
    run = run_command("HOST_URL={peer_address("other")} publish two {site_options}")
    expect run.exit_code == 2 and run.stderr.contains("belongs to another host")
  })
}

test "a missing image holds back all that would show it" {
  with_host(() => {
    write_file("one/one.css", `body { background: url("missing.png") }`)
    run = publish("one")
    expect run.exit_code == 1 and Peers.paths() == ["img/one.png"]
    expect run.stdout.contains("held one.css: needs missing.png, which isn't on the host\n")
    expect run.stdout.contains("held about.html: waits for one.css\n")
  })
}

test "a mistake in the command changes nothing" {
  with_host(() => {
    run = run_command(
      each(
        "publish missing {site_options}",
        "publish one --address https://example.com --state one/state",
        "publish one --address example.com --state state",
        "publish one --state state",
        "publish one {site_options} --approve index.html",
        "publish one {site_options} --moves missing",
        "publish one {site_options} --moves two.moves",
        "HOST_URL=nonsense publish one {site_options}",
      )
    )
    expect run.exit_code == 2 and Peers.paths().is_empty()
  })
}

test "--address is required, and has to be on the web" {
  (command, options, complaint) = each(
    ("publish", "", "--address"),
    ("plan", "--address example.com", "http or https"),
    ("publish", "--address ftp://example.com/", "http or https"),
    ("plan", "--address http://www.example.com/shop/ --skip 'blog/*'", "HOST_URL"),
  )
  expect_refused(command, "{options} --state state", complaint)
}

test "a bad --state, --approve or --settle is refused before HOST_URL is looked at" {
  (command, options, complaint) = each(
    ("publish", "--state site/state", "inside the build"),
    ("plan", "--state state --approve index.html", "PATH@VERSION"),
    ("publish", "--state state --settle soon", "--settle"),
    ("plan", "", "--state"),
  )
  expect_refused(command, "--address https://example.com {options}", complaint)
}

test "a host that refuses the token stops the run" {
  with_host(() => {
    set_peer("host", :status(401))
    run = publish("one")
    expect run.exit_code == 3 and run.stderr.contains("401")
  })
}

test "an address lives on through later releases that don't mention it" {
  with_host(() => {
    publish_cleanly("one")
    expect publish("two --moves two.moves").stdout
      .contains("redirect about.html -> team/index.html\n")
    publish_cleanly("three --moves three.moves")
    publish_cleanly("three")
    expect Peers.redirect("about.html") == "people.html"
    expect Peers.redirect("team/index.html") == "people.html"
  })
}

test "the client's redirect to a folder's name never takes two hops" {
  with_host(() => {
    publish_cleanly("two")
    Peers.client_saves("staff.html", redirect_to("/team"))
    run = publish("three --moves three.moves")
    expect run.stdout.contains("held team/index.html: staff.html redirects to it\n")
    expect Peers.redirect("team/index.html") is none
  })
}

// about.html redirects to team.html, which still links to it. Then the first is gone, and the
// second moves.
fn stage_gone_redirect(front_page: Str = "Home") {
  team = ("team.html", `<a href="about.html">About</a>`)
  write_build("first", [("index.html", front_page), ("about.html", "About"), team])
  publish_cleanly("first")
  write_build("next", [("index.html", front_page), team])
  write_file("next.moves", "about.html -> team.html")
  publish_cleanly("next --moves next.moves")
  write_build("last", [("index.html", front_page), ("people.html", "People")])
  write_file("last.moves", "about.html -> gone\nteam.html -> people.html")
}

fn move_past_gone_redirect(front_page: Str) -> CommandResult {
  stage_gone_redirect(front_page)
  expect preview("last --moves last.moves").exit_code == 0
  publish("last --moves last.moves")
}

const both_redirects = """
  upload people.html
  redirect about.html -> people.html
  redirect team.html -> people.html
  """

test "one run moves a page, and retires a redirect to it that only the old page linked to" {
  with_host(() => {
    expect move_past_gone_redirect("Home")
      == CommandResult { stdout: "{both_redirects}\nretire about.html\n" }
  })
}

test "a redirect that's gone but has to wait follows its page's move meanwhile" {
  with_host(() => {
    waiting = "waiting about.html: index.html refers to it\n"
    expect move_past_gone_redirect(`<a href="about.html">About</a>`)
      == CommandResult { stdout: "{both_redirects}\n{waiting}" }
    expect expect_no_writes("last --moves last.moves") == CommandResult { stdout: waiting }
  })
}

test "a run that's killed as a gone redirect follows its page is finished by the next" {
  with_host(() => {
    stage_gone_redirect()
    arguments = "last --moves last.moves --settle 1ms"
    kill_during_write_of("about.html", arguments)
    expect publish(arguments) == CommandResult {
      stdout: """
        wait 1ms for the host to finish an earlier run's writes
        redirect team.html -> people.html
        retire about.html

        """,
    }
  })
}

test "a gone redirect that's skipped doesn't follow its page, so the page can't move" {
  with_host(() => {
    stage_gone_redirect()
    expect publish("last --moves last.moves --skip about.html") == CommandResult {
      exit_code: 1,
      stdout: "upload people.html\nheld team.html: about.html redirects to it\n",
    }

    expect Peers.redirect("about.html") == "team.html"
    expect Peers.contents("team.html") == `<a href="about.html">About</a>`
  })
}

test "a release retires what it has replaced, once nothing refers to it" {
  with_host(() => {
    publish_cleanly("one")
    expect publish("two") == CommandResult {
      stdout: """
        upload img/two.png
        upload two.css
        upload team/index.html
        upload index.html
        waiting about.html: it has left the build, and no move says what became of it
        waiting img/one.png: one.css refers to it
        waiting one.css: about.html refers to it

        """,
    }

    expect publish("two --moves two.moves") == CommandResult {
      stdout: "redirect about.html -> team/index.html\nretire one.css\nretire img/one.png\n",
    }
  })
}

test "an image waits for the page that runs its script by way of another, and not for a link" {
  with_host(() => {
    write_build("first", [
      ("js/main.js", `import "./gallery.js"`),
      ("js/gallery.js", `i.src = "img/a.png"`),
      ("shop/img/a.png", "A"),
      ("blog/img/a.png", "A"),
    ])
    publish_cleanly("first")
    Peers.client_saves("shop/sale.html", `<script type="module" src="/js/main.js"></script>`)
    Peers.client_saves("blog/post.html", `<a href="/shop/sale.html">Sale</a>`)
    write_build("next")
    expect publish("next") == CommandResult {
      stdout: """
        retire blog/img/a.png
        waiting js/gallery.js: js/main.js refers to it
        waiting js/main.js: shop/sale.html refers to it
        waiting shop/img/a.png: js/gallery.js refers to it

        """,
    }

    Peers.client_saves("shop/sale.html", "Over")
    expect publish("next") == CommandResult {
      stdout: "retire js/main.js\nretire js/gallery.js\nretire shop/img/a.png\n",
    }
  })
}

test "an image waits for a page that shows it by an include, by fetched data or from its <base>" {
  with_host(() => {
    write_build("first", [("shop/img/a.png", "A")])
    publish_cleanly("first")
    files: List<(Str, Str)> = each(
      [
        ("inc/top.php", `<img src="img/a.png">`),
        ("shop/index.php", `<?php include "../inc/top.php"; ?>`),
      ],
      [
        ("data/items.json", `["img/a.png"]`),
        ("js/a.js", `fetch("/data/items.json")`),
        ("shop/s.html", `<script src="/js/a.js"></script>`),
      ],
      [
        ("js/a.js", `i.src = "img/a.png"`),
        ("a.html", `<base href="/shop/"><script src="/js/a.js"></script>`),
      ],
    )
    for (path, contents) in files { Peers.client_saves(path, contents) }
    write_build("next")
    expect expect_no_writes("next")
      == CommandResult { stdout: "waiting shop/img/a.png: {files[0].0} refers to it\n" }
  })
}

test "an image that the client starts to use during the uploads isn't retired" {
  with_host(() => {
    publish_cleanly("one")
    Peers.client_saves_during_run("news.html", `<img src="img/one.png">`)
    run = publish("two --moves two.moves")
    expect run.stdout.ends_with("retire one.css\nwaiting img/one.png: news.html refers to it\n")
  })
}

test "a page that's listed and isn't sent is never taken to need nothing" {
  with_host(() => {
    publish_cleanly("one")
    Peers.client_saves("news.html", `<img src="img/one.png">`)
    for status in [201, 202, 205, 206, 301, 304, 400, 401, 403, 404, 410, 429, 500, 503] {
      set_peer_behavior("host", Behavior { path: "/files/news.html", response: :status(status) })
      run = publish("two --moves two.moves")
      expect Peers.contents("img/one.png") == "one"
      expect run.exit_code == 3 and run.stderr.contains("can't download news.html")
    }
  })
}

test "a page that the client deletes between the listing and the download has simply gone" {
  with_host(() => {
    publish_cleanly("one")
    Peers.client_saves("news.html", `<img src="img/one.png">`)
    Peers.client_deletes_during_run("news.html", :before_download_of("news.html"))
    publish_cleanly("two --moves two.moves")
    expect Peers.contents("img/one.png") is none
  })
}

test "a plan says what publishing then does, and changes nothing" {
  with_host(() => {
    publish_cleanly("one")
    planned = expect_no_writes("two --moves two.moves", command: "plan")
    expect planned.exit_code == 0
    expect planned.stdout
      == publish("two --moves two.moves").stdout.lines().map(line => "would {line}\n").join("")
  })
}

test "broken links are reported, including those that are written with the site's address" {
  with_host(() => {
    publish_cleanly("one")
    Peers.client_saves("news.html", `<a href="https://www.example.com/sale.html">`)
    expect publish("one") == CommandResult {
      exit_code: 1,
      stdout: "broken news.html: links to sale.html, which isn't on the host\n",
    }
  })
}

test "a folder that has no page is reported once, as lacking its index.html" {
  with_host(() => {
    publish_cleanly("one")
    Peers.client_saves("news.html", `<a href="sale/">` + each("", `<a href="sale/index.html">`))
    expect publish("one").stdout
      == "broken news.html: links to sale/index.html, which isn't on the host\n"
  })
}

const windows_css = "a \{ background: url(\"data:image/svg+xml,\\\r\n<svg/>\"), url(b.png) }\r\n"

test "the client's stylesheet keeps its image, though a string goes on over a CR LF" {
  with_host(() => {
    write_build("first", [("b.png", "B")])
    publish_cleanly("first")
    Peers.client_saves("c.css", windows_css)
    write_build("next")
    expect expect_no_writes("next")
      == CommandResult { stdout: "waiting b.png: c.css refers to it\n" }
  })
}

test "the build's stylesheet goes up after its image, though a string goes on over a CR LF" {
  with_host(() => {
    write_build("site", [
      ("index.html", `<link rel="stylesheet" href="c.css">`),
      ("c.css", windows_css),
      ("b.png", "B"),
    ])
    expect publish("site")
      == CommandResult { stdout: "upload b.png\nupload c.css\nupload index.html\n" }
  })
}

// ## Other kinds of page

// Publishes a menu with this link to a new page in zoo/, whose image is missing.
fn expect_menu_waits(href: Str, page: Str) {
  write_build("first", [("index.htm", "Home")])
  publish_cleanly("first")
  write_build("next", [("index.htm", "<a href=\"{href}\">Zoo</a>"), (page, `<img src="z.png"/>`)])
  expect expect_no_writes("next") == CommandResult {
    exit_code: 1,
    stdout: """
      held index.htm: waits for {page}
      held {page}: needs zoo/z.png, which isn't on the host
      broken {page}: needs zoo/z.png, which isn't on the host

      """,
  }
}

test "an .xhtml page whose image is missing is held, with the menu that would mention it" {
  with_host(() => expect_menu_waits("/zoo/a.xhtml", "zoo/a.xhtml"))
}

test "a .php page waits for its fate, and its redirect follows later moves" {
  with_host(() => {
    write_build("first", [("order.php", "Old")])
    publish_cleanly("first")
    write_build("bare")
    expect expect_no_writes("bare") == CommandResult {
      stdout: "waiting order.php: it has left the build, and no move says what became of it\n",
    }

    write_build("moved", [("order/index.html", "New")])
    write_file("moved.moves", "order.php -> /order/")
    expect publish("moved --moves moved.moves") == CommandResult {
      stdout: "upload order/index.html\nredirect order.php -> order/index.html\n",
    }

    write_build("again", [("shop/index.php", "Shop")])
    write_file("again.moves", "/order/ -> /shop/")
    expect publish("again --moves again.moves") == CommandResult {
      stdout: """
        upload shop/index.php
        redirect order.php -> shop/index.php
        redirect order/index.html -> shop/index.php

        """,
    }
  })
}

// Renames nav.html, with no move, once the client has added this file.
fn rename_menu(user: Str, contents: Str) -> CommandResult {
  write_build("first", [("nav.html", "<nav>Menu</nav>")])
  publish_cleanly("first")
  Peers.client_saves(user, contents)
  write_build("next", [("parts/nav.html", "<nav>Menu</nav>")])
  publish("next")
}

test "a renamed file that the client's code includes waits for a move" {
  with_host(() => {
    (user, contents) =
      each(("offers.php", `<?php include "nav.html"; ?>Offers`), ("o.js", `fetch("nav.html")`))
    expect rename_menu(user, contents) == CommandResult {
      stdout: """
        upload parts/nav.html
        waiting nav.html: it has left the build, and no move says what became of it

        """,
    }

    write_file("next.moves", "nav.html -> parts/nav.html")
    expect publish("next --moves next.moves")
      == CommandResult { stdout: "redirect nav.html -> parts/nav.html\n" }
  })
}

test "a renamed page that the client only links to needs no move" {
  with_host(() => {
    expect rename_menu("o.html", `<a href="nav.html">Menu</a>`)
      == CommandResult { stdout: "upload parts/nav.html\nredirect nav.html -> parts/nav.html\n" }
  })
}

// ## Folders

test "a link to a folder leads to its index.php, and keeps it" {
  with_host(() => {
    menu = ("index.html", `<a href="/contact/">Write</a>`)
    write_build("first", [menu, ("contact/index.php", "<p>Form</p>")])
    expect publish("first")
      == CommandResult { stdout: "upload contact/index.php\nupload index.html\n" }

    write_build("next", [menu])
    write_file("next.moves", "/contact/ -> gone")
    expect expect_no_writes("next --moves next.moves")
      == CommandResult { stdout: "waiting contact/index.php: index.html refers to it\n" }
  })
}

test "a folder that's said to be gone loses just the page that it showed when the run began" {
  with_host(() => {
    write_build("first", [("f/index.htm", "Shown"), ("f/index.php", "Hidden")])
    publish_cleanly("first")
    write_build("next")
    write_file("next.moves", "/f/ -> gone")
    expect publish("next --moves next.moves").stdout == """
      retire f/index.htm
      waiting f/index.php: it has left the build, and no move says what became of it

      """
  })
}

test "a menu that links to a folder waits for its index.htm" {
  with_host(() => expect_menu_waits("/zoo/", "zoo/index.htm"))
}

// ## Replies that take too long

test "--timeout has to be a length of time, and not zero" {
  (command, options, complaint) = each(
    ("publish", "--timeout 0s", "--timeout"),
    ("plan", "--timeout soon", "--timeout has to be a length of time"),
    ("plan", "--timeout 30s", "HOST_URL"),
    ("publish", "--timeout 1h30m --settle 0s", "HOST_URL"),
  )
  expect_refused(command, "{site_options} {options}", complaint)
}

test "however a listing or a download is drawn out, the run stops on time and changes nothing" {
  with_host(() => {
    publish_cleanly("one")
    Peers.client_saves("news.html", `<img src="img/one.png">`)
    Peers.client_saves("img/two.png", "the client's")
    _ = Peers.take_writes()
    (path, name) = each(
      ("/files", "list"),
      ("/files/news.html", "news.html"),
      ("/files/img/two.png", "img/two.png"),
    )
    for delayed in [
      Behavior { path, response: :stall },
      Behavior { path, response: :slow(21s) },
      Behavior { path, send_duration: 21s },
      Behavior { path, send_duration: 50s, response: :status(404), body: "There's no such file" },
      Behavior { path, delay: 8s, response: :status(503) },
    ] {
      set_peer_behavior("host", delayed)
      for command in ["plan", "publish"] {
        started = Clock.now()
        run = run_command("{command} two --moves two.moves --timeout 20s {site_options}")
        expect (run.exit_code, run.stdout) == (3, "") and 20s <= Clock.now() - started < 21s
        expect run.stderr.contains(name) and run.stderr.contains("20s")
      }
    }

    expect Peers.take_writes().is_empty()
  })
}

test "each download has ten minutes of its own, unless it's given another time" {
  with_host(() => {
    page = "The client's news. ".repeat(100)
    minutes = each(9, 11)
    for number in 0..6 {
      Peers.client_saves("{number}.html", page)
      set_peer_behavior(
        "host",
        Behavior { path: "/files/{number}.html", send_duration: 1m * minutes },
        optional: true,
      )
    }

    expect publish("one").exit_code == if minutes == 9 { 0 } else { 3 }
  })
}

test "an upload isn't held to --timeout, but a reply to it that never ends counts as none" {
  with_host(() => {
    path = "/files/img/one.png"
    set_peer_behavior("host", Behavior { path: "/files/one.css", response: :slow(50s) })
    set_peer_behavior("host", Behavior {
      path,
      response: :status(200),
      body: ".".repeat(9999),
      send_duration: 2h,
    })

    started = Clock.now()
    run = publish("one --timeout 2s")
    expect run.exit_code == 3 and run.stderr.contains("can't change img/one.png")
    expect Clock.now() - started < 10m

    set_peer_behavior("host", Behavior { path })
    expect publish("one --timeout 2s").stdout.ends_with(
      "writes\nupload img/one.png\nupload one.css\nupload about.html\nupload index.html\n"
    )
  })
}

// ## Interruptions

// Expects the host to have each file of this release.
fn expect_live(release: Str) {
  for (path, contents) in releases {
    if path.strip_prefix("{release}/") is some(file) { expect Peers.contents(file) == contents }
  }
}

// Returns the files on the host that aren't in this release, aren't redirects and aren't reported.
fn forgotten_files(release: Str, run: CommandResult) -> List<Text> {
  Peers.paths().filter(path => {
    not releases.any(((built, _)) => built == "{release}/{path}")
      and Peers.redirect(path) is none
      and not run.stdout.contains("waiting {path}:")
  })
}

test "whatever interrupts a run, the next one finishes it or goes back, with no conflict" {
  set_time_limit(120s)
  with_host(() => {
    publish_cleanly("one")
    _ = simulate(() => publish("two --moves two.moves"))
    next = each("one", "two")
    run = publish(next)
    expect (run.exit_code, run.stderr) == (0, "")
    expect_live(next)
    expect forgotten_files(next, run) == []
  })
}

test "whatever interrupts a second move, no redirect ever takes two hops" {
  set_time_limit(120s)
  with_host(() => {
    publish_cleanly("two --moves two.moves")
    _ = simulate(() => publish("three --moves three.moves"))
    publish_cleanly("three --moves three.moves")
    expect Peers.redirect("about.html") == "people.html"
    expect Peers.redirect("team/index.html") == "people.html"
  })
}

// Has the client put each file that a run reported changing back as it was in release one. Returns
// those files, each with what the client left there.
fn undo_reported_changes(run: CommandResult) -> List<(Text, Text?)> {
  run.stdout.lines().filter_map(line => {
    ["upload" | "redirect" | "retire", path, ..] = line.words().list() else return none
    earlier = releases.first_where(((built, _)) => built == "one/{path}")?.1
    if earlier is some(text) { Peers.client_saves(path, text) } else { Peers.client_deletes(path) }
    (Text(path), copy earlier)
  })
}

// Where ETags follow contents, a file that's put back looks just as if it had never been written.
test "whatever interrupts a run, the changes that it reported stay undone if the client undoes them" {
  set_time_limit(120s)
  with_host(() => {
    Peers.add_quirk(:etags_follow_contents)
    publish_cleanly("one")
    if each(false, true) { Peers.add_quirk(:no_etag_on_write) }
    run = simulate(() => publish("two --moves two.moves"))
    wait(1m)  // A write that the host has yet to carry out can't be called back.
    undone = undo_reported_changes(run)
    expect publish("two --moves two.moves").exit_code is 0 | 1
    for (path, contents) in undone { expect Peers.contents(path) == contents }
  })
}

test "an edit in the middle of a run is kept" {
  with_host(() => {
    publish_cleanly("one")
    Peers.client_saves_during_run("index.html", "Closed on Monday")
    run = publish("two")
    expect run.exit_code == 1 and run.stdout.contains("conflict index.html")
    expect Peers.contents("index.html") == "Closed on Monday"
  })
}

test "an edit between the listing and the download is reported as the version that it is" {
  with_host(() => {
    publish_cleanly("one")
    Peers.client_saves("index.html", "Closed on Monday")
    Peers.client_saves_during_run(
      "index.html",
      "Closed all week",
      :before_download_of("index.html"),
    )
    run = publish("one")
    Peers.approve_losing("index.html")
    expect publish("one {approval_in(run)}") == CommandResult { stdout: "upload index.html\n" }
  })
}

test "an edit that the client undoes during a survey, and then redoes, is still theirs" {
  with_host(() => {
    Peers.add_quirk(:etags_follow_contents)
    publish_cleanly("one")
    original = Peers.contents("index.html") else panic("it was published")
    Peers.client_saves("index.html", "Closed on Monday")
    Peers.client_saves_during_run("index.html", original, :before_download_of("index.html"))
    publish_cleanly("one")

    Peers.client_saves("index.html", "Closed on Monday")
    expect publish("two").stdout.contains("conflict index.html: the client edited it")
    expect Peers.contents("index.html") == "Closed on Monday"
  })
}

test "a page that the client rolls back stays theirs, though its write's ETag was never learned" {
  with_host(() => {
    publish_cleanly("one")
    original = Peers.contents("index.html") else panic("it was published")
    if each(true, false) { Peers.add_quirk(:no_etag_on_write) } else { Peers.botch_next_reply() }
    write_file("one/index.html", "A new front page")
    Peers.client_saves_during_run("index.html", original, :after_write_of("index.html"))
    for _ in 0..3 {
      expect publish("one").stdout.contains("conflict index.html: the client edited it")
      expect Peers.contents("index.html") == original
    }
  })
}

test "an image that the client rolls back after a killed run stays theirs" {
  with_host(() => {
    Peers.add_quirk(:etags_follow_contents)
    publish_cleanly("one")
    write_file("one/img/one.png", "A new picture")
    write_file("one/news.html", "A new page")
    set_peer_behavior("host", Behavior { path: "/files/news.html", response: :stall })
    process = start_command("publish one {site_options}")
    wait(5s)
    expect process.stdout() == "upload img/one.png\n"
    process.signal(:kill)
    _ = process.wait_for_exit(1s)

    set_peer_behavior("host", Behavior { path: "/files/news.html" })
    Peers.client_saves("img/one.png", "one")
    expect publish("one").stdout.contains("conflict img/one.png: the client edited it")
    expect Peers.contents("img/one.png") == "one"
  })
}

test "a new page that the client deletes stays deleted, though the host gave it no ETag" {
  with_host(() => {
    Peers.add_quirk(:no_etag_on_write)
    Peers.client_deletes_during_run("about.html", :after_write_of("about.html"))
    expect publish("one").stdout.contains("conflict about.html: the client deleted it")
    expect Peers.contents("about.html") is none
  })
}

test "a run gets past a host that often fails" {
  with_host(() => {
    set_peer("host", :flaky(20))
    publish_cleanly("one")
    expect_live("one")
  })
}

test "a run stops if the host confirms a file and keeps the old one" {
  with_host(() => {
    write_file("one/.htaccess", "Options +Indexes")
    publish_cleanly("one")
    write_file("one/.htaccess", "Options -Indexes")
    Peers.add_quirk(:keeps_old_version(".htaccess"))
    _ = Peers.take_writes()
    Peers.refuse_writes_after(20)
    run = publish("one")
    expect run.exit_code == 3
      and run.stderr.contains("can't change .htaccess: the host has confirmed 3")
    expect Peers.take_writes().count(write => write == "PUT .htaccess") == 3
    expect_live("one")
  })
}

test "a file that the host confirms and doesn't keep looks like one that the client deleted" {
  with_host(() => {
    if each(false, true) { Peers.add_quirk(:no_etag_on_write) }
    write_file("one/.htaccess", "Options -Indexes")
    Peers.add_quirk(:discards(".htaccess"))
    run = publish("one")
    expect run.exit_code == 1 and run.stdout.contains("conflict .htaccess: the client deleted it")
  })
}

test "a write is tried six times, unless the host refuses it outright" {
  with_host(() => {
    status = each(503, 403)
    set_peer_behavior("host", Behavior { path: "/files/about.html", response: :status(status) })
    since = checkpoint()
    expect publish("one").exit_code == 3
    expect since.outgoing_calls("PUT /files/about.html").size == if status == 503 { 6 } else { 1 }
  })
}

test "each file gets its own tries, as far apart as the host asks" {
  with_host(() => {
    Peers.add_quirk(:refuses_each_write_twice)
    started = Clock.now()
    expect publish("one").exit_code == 0
    expect Clock.now() - started >= 800s
    expect_live("one")
  })
}

test "a run waits for a write that an earlier one left in doubt, and only then" {
  with_host(() => {
    status = each(403, 500)
    set_peer_behavior("host", Behavior { path: "/files/one.css", response: :status(status) })
    stopped = publish("one")
    expect stopped.exit_code == 3 and stopped.stderr.contains("can't change one.css")
    expect Peers.paths() == ["img/one.png"]

    set_peer_behavior("host", Behavior { path: "/files/one.css" })
    expect publish("one").stdout
      .starts_with(if status == 500 { "wait 60s" } else { "upload one.css" })
    expect_live("one")
  })
}

test "a write stays in doubt for the next run, though later rounds went well" {
  with_host(() => {
    Peers.botch_next_reply()
    publish_cleanly("one")
    expect preview("one").stdout.starts_with("would wait")

    started = Clock.now()
    expect publish("one").stdout.starts_with("wait 60s")
    expect Clock.now() - started >= 60s
    expect publish("one") == CommandResult {}
  })
}

test "a removal that lands late doesn't take a file from the next release" {
  with_host(() => {
    publish_cleanly("one")
    set_peer_behavior("host", Behavior { path: "/files/img/one.png", response: :late(25s) })
    process = start_command("publish two --moves two.moves {site_options}")
    wait_for(10s, () => process.stdout().contains("retire one.css"))
    wait(100ms)
    process.signal(:term)
    _ = process.wait_for_exit(1s)
    expect Peers.contents("img/one.png") == "one"

    set_peer_behavior("host", Behavior { path: "/files/img/one.png" })
    publish_cleanly("one")
    wait(1m)
    expect_live("one")
  })
}

test "an image that a stopped run left is the publisher's, though the next release lacks it" {
  with_host(() => {
    publish_cleanly("one")
    set_peer_behavior("host", Behavior { path: "/files/img/two.png", response: :late(25s) })
    process = start_command("publish two {site_options}")
    wait(500ms)
    process.signal(:term)
    _ = process.wait_for_exit(1s)

    set_peer_behavior("host", Behavior { path: "/files/img/two.png" })
    expect publish("one").stdout.ends_with("writes\nretire img/two.png\n")
  })
}

test "of two runs at once, one gives way or goes second" {
  with_host(() => {
    runs = simulate(only: [], () => tasks.map(["one", "two"], release => publish(release)))
    expect runs.any(run => run.exit_code == 0)
    expect runs.all(run => run.exit_code == 0 or run.stderr.contains("another run is using"))
  })
}

// ## Merging

fn has_base(contents: Str) -> Bool { read_file("state/bases/{hash_of(contents)}") == contents }

test "every publish remembers the bases, and drops those that are out of date" {
  with_host(() => {
    Peers.client_saves("a.css", "found")
    for page in ["first", "second"] {
      write_build("site", [("index.html", page), ("a.css", "found")])
      publish_cleanly("site")
    }

    expect has_base("found") and has_base("second") and not has_base("first")

    Peers.client_saves("index.html", "edited")
    write_file("site/index.html", "third")
    expect publish("site").exit_code == 1
    expect has_base("second") and not has_base("third")
  })
}

const kept = "kept index.html: it has the client's edits\n"

fn client_edits(path: Str, from: Str, to: Str) {
  page = Peers.contents(path) else panic("it's on the host")
  expect page.contains(from)
  Peers.client_saves(path, page.replace(from, to))
  Peers.allow_merge(path, to)
}

fn shop(style: Str, title: Str, hours: Str) -> Text {
  "<link rel=\"stylesheet\" href=\"{style}\"><h1>{title}</h1><p>Open {hours}</p>"
}

fn write_shop(folder: Str, style: Str) {
  write_build(folder, [("index.html", shop(style, "Shop", "9-5")), (style, `p{}`)])
}

// The client changes the hours, and the release in next/ renames the stylesheet.
fn open_shop() {
  write_shop("first", "a.css")
  publish_cleanly("first")
  client_edits("index.html", "9-5", "9-6")
  write_shop("next", "b.css")
}

fn merge_shop() {
  open_shop()
  expect expect_no_writes("first --merge") == CommandResult { stdout: kept }
  expect preview("next --merge") == CommandResult {
    stdout: "would upload b.css\nwould merge index.html\nwould retire a.css\n{kept}",
  }

  expect publish("next --merge")
    == CommandResult { stdout: "upload b.css\nmerge index.html\nretire a.css\n{kept}" }
  expect Peers.contents("index.html") == shop("b.css", "Shop", "9-6")
}

test "the client's edit is carried into each release, until the build has it too" {
  with_host(() => {
    if each(false, true) { Peers.add_quirk(:etags_follow_contents) }
    if each(false, true) { Peers.add_quirk(:no_etag_on_write) }
    merge_shop()
    expect_conflict(expect_no_writes("next"), "index.html", "the client edited it")
    write_file("next/index.html", shop("b.css", "Store", "9-5"))
    expect_conflict(expect_no_writes("next"), "index.html", "the client edited it")
    expect publish("next --merge") == CommandResult { stdout: "merge index.html\n{kept}" }
    expect Peers.contents("index.html") == shop("b.css", "Store", "9-6")

    write_file("next/index.html", shop("b.css", "Store", "9-6"))
    expect expect_no_writes("next --merge") == CommandResult {}
    write_file("next/index.html", shop("b.css", "Market", "9-6"))
    expect publish("next") == CommandResult { stdout: "upload index.html\n" }
  })
}

test "a clash leaves the file alone, and an approval outranks --merge" {
  with_host(() => {
    merge_shop()
    write_file("next/index.html", shop("b.css", "Shop", "8-5"))
    run = expect_no_writes("next --merge")
    expect_conflict(run, "index.html", "the client's edits clash with the build's")
    expect run.stdout.lines().size == 1

    page = each(shop("b.css", "Shop", "8-5"), shop("b.css", "Store", "9-5"))
    write_file("next/index.html", page)
    Peers.approve_losing("index.html")
    expect publish("next --merge {approval_in(run)}")
      == CommandResult { stdout: "upload index.html\n" }
    expect Peers.contents("index.html") == page
  })
}

test "a merge is held, and keeps files, by what its result refers to" {
  with_host(() => {
    write_build("first", [
      ("index.html", `<h1>Shop</h1><img src="a.png"><hr><p>Hi</p>`),
      ("a.png", "A"),
    ])
    publish_cleanly("first")
    client_edits("index.html", "Hi", `<img src="a.png">`)
    write_build("next", [("index.html", `<h1>Shop</h1><img src="z.png"><hr><p>Hi</p>`)])
    expect expect_no_writes("next --merge") == CommandResult {
      exit_code: 1,
      stdout: """
        waiting a.png: index.html refers to it
        held index.html: needs z.png, which isn't on the host
        broken index.html: needs z.png, which isn't on the host

        """,
    }

    write_file("next/z.png", "Z")
    expect publish("next --merge") == CommandResult {
      stdout: "upload z.png\nmerge index.html\nwaiting a.png: index.html refers to it\n{kept}",
    }

    expect Peers.contents("index.html")
      == `<h1>Shop</h1><img src="z.png"><hr><p><img src="a.png"></p>`
  })
}

test "a merge waits for what its result names from the client's page that includes it" {
  with_host(() => {
    write_build("first", [("parts/nav.html", "<p>A</p><hr><p>B</p>")])
    publish_cleanly("first")
    client_edits("parts/nav.html", "A", "C")
    Peers.client_saves("shop/index.php", `<?php include "../parts/nav.html"; ?>`)
    write_build("next", [
      ("parts/nav.html", `<p>A</p><hr><p><script>s("x.css")</script></p>`),
      ("shop/x.css", `a{b:url(no.png)}`),
    ])
    expect expect_no_writes("next --merge") == CommandResult {
      exit_code: 1,
      stdout: """
        held parts/nav.html: waits for shop/x.css
        held shop/x.css: needs shop/no.png, which isn't on the host
        broken shop/x.css: needs shop/no.png, which isn't on the host

        """,
    }

    write_file("next/shop/no.png", "picture")
    expect publish("next --merge") == CommandResult {
      stdout: """
        upload shop/no.png
        upload shop/x.css
        merge parts/nav.html
        kept parts/nav.html: it has the client's edits

        """,
    }
  })
}

test "--merge is an option of both commands" {
  expect_refused(each("publish", "plan"), "{site_options} --merge", "HOST_URL")
}

test "--merge approves nothing else" {
  with_host(() => {
    merge_shop()
    for path in ["next/a.php", "next/old.html", "last/a.php"] { write_file(path, "<a><b><c>") }
    write_file("next/gone.html", "Gone")
    write_file("next/gone.css", "gone")
    publish_cleanly("next --merge")
    for path in ["a.php", "added.html"] {
      Peers.client_saves(path, "<A><b><c>")
      write_file("last/{path}", "<a><b><C>")
    }

    Peers.client_saves("gone.css", "edited")
    Peers.client_saves("old.html", "<A><b><c>")
    Peers.client_deletes("gone.html")
    write_file("last/gone.html", "Back")
    write_shop("last", "b.css")
    write_file("last.moves", "old.html -> index.html")
    run = expect_no_writes("last --merge --moves last.moves")
    expect run.stdout.starts_with(kept)
    expect_conflict(run, "added.html", "the client added it")
    expect_conflict(run, "gone.html", "the client deleted it")
    for path in ["a.php", "gone.css", "old.html"] {
      expect_conflict(run, path, "the client edited it")
    }
  })
}

test "it's a plain conflict if any version or the result is a redirect, or it's past the limit" {
  with_host(() => {
    away = "<meta http-equiv=refresh content=0,index.html>"
    (base, client, build) = each(
      ("{away}<b><c>", "<b><c>", "<b><C>"),
      ("<b><c>", "{away}<b><c>", "<b><C>"),
      ("<b><c>", "{away}<b><c>", "<b><c>"),
      ("<b><c>", "<b><C>", "{away}<b><c>"),
      ("<noscript><a><template>{away}", "<a><template>{away}", "<noscript><a>{away}"),
      ("<b><c>", ">".repeat(210_000) + "<b><c>", "<b><C>"),
    )
    write_build("site", [("a.html", base)])
    publish_cleanly("site")
    Peers.client_saves("a.html", client)
    write_file("site/a.html", build)
    expect_conflict(expect_no_writes("site --merge"), "a.html", "the client edited it")
  })
}

test "in an older state folder, the build's file is the base if that's what was published" {
  with_host(() => {
    open_shop()
    main_host().edit_disk(disk => disk.files.retain((path, _) => not path.contains("bases/")))
    expect_conflict(preview("next --merge"), "index.html", "the client edited it")
    expect preview("first --merge") == CommandResult { stdout: kept }
    expect_conflict(publish("first"), "index.html", "the client edited it")
    publish_cleanly("next --merge")
    expect Peers.contents("index.html") == shop("b.css", "Shop", "9-6")
  })
}

test "a change that both sides made becomes part of the base, though nothing is written" {
  with_host(() => {
    merge_shop()
    client_edits("index.html", "Shop", "Store")
    write_file("next/index.html", shop("b.css", "Store", "9-5"))
    expect expect_no_writes("next --merge") == CommandResult { stdout: kept }

    Peers.client_saves("index.html", shop("b.css", "Shop", "9-6"))
    expect expect_no_writes("next --merge") == CommandResult { stdout: kept }
  })
}

test "a merged page that the client rolls back to an earlier release stays theirs" {
  with_host(() => {
    if each(false, true) { Peers.add_quirk(:etags_follow_contents) }
    open_shop()
    write_file("first/index.html", shop("a.css", "Store", "9-5"))
    is_confirmed = each(true, false)
    if not is_confirmed { Peers.botch_next_reply() }
    earlier = each(shop("a.css", "Shop", "9-5"), shop("a.css", "Shop", "9-6"))
    Peers.client_saves_during_run("index.html", earlier, :after_write_of("index.html"))
    _ = publish("first --merge")

    // README.md gives this limit: with the same ETag, it looks like a write that didn't land.
    if not is_confirmed and earlier.contains("9-6") and Peers.has_quirk(:etags_follow_contents) {
      return
    }

    expect_conflict(publish("first"), "index.html", "the client edited it")
    expect publish("first --merge").exit_code == if is_confirmed { 0 } else { 1 }
    expect Peers.contents("index.html") == earlier
  })
}

test "an edit just before a write, or just after it, is merged too" {
  with_host(() => {
    write_build("site", [("index.html", "<h1>Shop</h1><p>Open 9-5</p>")])
    publish_cleanly("site")
    if each(false, true) { client_edits("index.html", "9-5", "9-6") }
    write_file("site/index.html", "<h1>Store</h1><p>Open 9-5</p>")
    if each(false, true) {
      Peers.allow_merge("index.html", "Sundays")
      Peers.client_saves_during_run("index.html", "<h1>Shop</h1><p>Open 9-6, Sundays</p>")
    } else {
      if each(false, true) { Peers.botch_next_reply() }
      page = "<h1>Store</h1><p>Open 9-6, Sundays</p>"
      Peers.client_saves_during_run("index.html", page, :after_write_of("index.html"))
    }

    run = publish("site --merge")
    expect run.exit_code == 0 and run.stdout.ends_with(kept)
    expect Peers.contents("index.html") == "<h1>Store</h1><p>Open 9-6, Sundays</p>"
  })
}

test "a run that's killed before it sends a merge leaves no doubt about the base" {
  with_host(() => {
    open_shop()
    set_peer_behavior("host", Behavior { path: "/files/b.css", response: :stall })
    process = start_command("publish next --merge {site_options}")
    wait(5s)
    process.signal(:kill)
    _ = process.wait_for_exit(1s)

    set_peer_behavior("host", Behavior { path: "/files/b.css" })
    client_edits("index.html", "9-6", "9-6, Sundays too")
    publish_cleanly("next --merge")
    expect Peers.contents("index.html") == shop("b.css", "Shop", "9-6, Sundays too")
  })
}

test "a merge that the host refuses adds no doubt to what a killed run left about the base" {
  with_host(() => {
    write_build("first", [("index.html", "<h1>Shop</h1><hr><p>9-5</p><hr><i>2026</i>")])
    publish_cleanly("first")
    write_build("next", [("index.html", "<h1>Store</h1><hr><p>9-5</p><hr><i>2026</i>")])
    kill_during_write_of("index.html", "next")
    client_edits("index.html", "9-5", "9-6")
    write_build("last", [("index.html", "<h1>Store</h1><hr><p>9-5</p><hr><i>2027</i>")])
    Peers.refuse_writes_after(0)
    refused = publish("last --merge --settle 1ms")
    expect refused.exit_code == 3 and refused.stderr.contains("403")

    Peers.refuse_writes_after(none)
    expect publish("last --merge --settle 1ms")
      == CommandResult { stdout: "merge index.html\n{kept}" }
    expect Peers.contents("index.html") == "<h1>Store</h1><hr><p>9-6</p><hr><i>2027</i>"
  })
}

test "whatever interrupts a merge, any later release has just its own changes and the client's" {
  set_time_limit(120s)
  with_host(() => {
    open_shop()
    _ = simulate(() => publish("next --merge"))
    write_shop("last", "c.css")
    (release, style) = each(("first", "a.css"), ("next", "b.css"), ("last", "c.css"))
    publish_cleanly("{release} --merge")
    expect Peers.contents("index.html") == shop(style, "Shop", "9-6")
  })
}

test "whatever interrupts a write, a later merge doesn't redo a change that the client undid" {
  set_time_limit(120s)
  with_host(() => {
    write_build("site", [("index.html", "<h1>Shop</h1><p>Open 9-5</p>")])
    publish_cleanly("site")
    if each(true, false) { client_edits("index.html", "9-5", "9-6") }
    write_file("site/index.html", "<h1>Store</h1><p>Open 9-5</p>")
    _ = simulate(() => publish("site --merge"))
    wait(1m)
    if Peers.contents("index.html")?.contains("Store") != true { return }

    Peers.client_saves("index.html", "<h1>Shop</h1><p>Open 9-7</p>")
    expect expect_no_writes("site --merge").exit_code is 0 | 1
  })
}

// ## Copies

fn saved_copies() -> List<Text> {
  var paths = List<Text>()
  main_host().edit_disk(disk => paths = disk.files.keys())
  paths.filter_map(path => copy try path.cut_text("seen/").1).sorted()
}

test "--copies is only for plan, and needs an empty folder outside the build" {
  (command, options, complaint) = each(
    ("publish", "--copies seen", "--copies"),
    ("plan", "--merge --copies full", "empty"),
    ("plan", "--copies full/notes.txt", "empty"),
    ("plan", "--copies site/seen", "inside the build"),
    ("plan", "--copies seen", "HOST_URL"),
  )
  expect_refused(command, "{site_options} {options}", complaint)
}

test "a clash can be seen beside its base, and then approved" {
  with_host(() => {
    merge_shop()
    write_file("next/index.html", shop("b.css", "Shop", "8-5"))
    run = preview("next --merge --copies seen")
    expect_conflict(run, "index.html", "the client's edits clash with the build's")
    expect run.stdout.lines().size == 1
    expect read_file("seen/client/index.html") == shop("b.css", "Shop", "9-6")
    expect read_file("seen/base/index.html") == shop("b.css", "Shop", "9-5")

    Peers.approve_losing("index.html")
    expect publish("next --merge {approval_in(run)}")
      == CommandResult { stdout: "upload index.html\n" }
    expect Peers.contents("index.html") == shop("b.css", "Shop", "8-5")
  })
}

test "each conflict and kept file has the copies that exist, and nothing else is saved" {
  with_host(() => {
    open_shop()
    for path in ["b/deleted.css", "b/left.css", "b/photo.png"] { write_file("first/{path}", path) }
    publish_cleanly("first --merge")
    for path in ["b/deleted.css", "b/photo.png", "added.html"] { write_file("next/{path}", "new") }
    Peers.client_deletes("b/deleted.css")
    for path in ["b/left.css", "b/photo.png", "added.html", "news.html"] {
      Peers.client_saves(path, "their {path}")
    }

    expect preview("next --merge --copies seen") == preview("next --merge")
    expect saved_copies() == [
      "base/b/deleted.css", "base/b/left.css", "base/index.html", "client/added.html",
      "client/b/left.css", "client/b/photo.png", "client/index.html",
    ]

    expect read_file("seen/client/b/photo.png") == "their b/photo.png"
    expect read_file("seen/base/b/left.css") == "b/left.css"
    expect read_file("seen/client/index.html") == shop("a.css", "Shop", "9-6")
    expect read_file("seen/base/index.html") == shop("a.css", "Shop", "9-5")
  })
}

test "a copy is the version that its approval names, though the client edits it during the run" {
  with_host(() => {
    publish_cleanly("one")
    path = each("index.html", "img/one.png")
    Peers.client_saves(path, "Monday")
    Peers.client_saves_during_run(path, "Tuesday", :before_download_of(path))
    if each(false, true) {
      Peers.add_quirk(:no_etag_on_download)
      stopped = preview("one --copies seen")
      expect stopped.exit_code == 3 and stopped.stderr.contains("can't save a copy of {path}")
      expect saved_copies() == []
    }

    run = preview("one --copies seen")
    expect read_file("seen/client/{path}") == "Tuesday"
    Peers.approve_losing(path)
    expect publish("one {approval_in(run)}") == CommandResult { stdout: "upload {path}\n" }
  })
}

test "whatever fails, a plan that ends has saved whole copies" {
  with_host(() => {
    open_shop()
    run = simulate(() => preview("next --copies seen"))
    if run.stdout.contains("conflict") {
      expect read_file("seen/client/index.html") == shop("a.css", "Shop", "9-6")
      expect read_file("seen/base/index.html") == shop("a.css", "Shop", "9-5")
    }
  })
}

// ## Skipping

test "a pattern to skip can't be empty, or begin or end with a slash" {
  (command, options, complaint) = each(
    ("publish", "--skip '*.DS_Store' --skip 'drafts/*'", "HOST_URL"),
    ("plan", "--skip ''", "--skip"),
    ("publish", "--skip /menu.pdf", "--skip"),
    ("plan", "--skip .env --skip drafts/", "--skip"),
  )
  expect_refused(command, "{site_options} {options}", complaint)
}

test "skipped files stay off the host, and their broken links aren't reported" {
  with_host(() => {
    write_build("site", [
      (".env", "private"),
      ("img/.DS_Store", "private"),
      ("drafts/a/b.html", `<img src="nope.png">`),
    ])
    expect publish("site --skip .env --skip '*.DS_Store' --skip 'drafts/*'") == CommandResult {
      stdout: "upload index.html\nskipped .env\nskipped drafts/a/b.html\nskipped img/.DS_Store\n",
    }

    expect Peers.paths() == ["index.html"]
  })
}

test "a link to another site doesn't wait for a skipped page that has the same path" {
  with_host(() => {
    write_build("site", [
      ("index.html", `<a href="https://wordpress.org/blog/">Blog</a>`),
      ("blog/index.html", "Draft"),
    ])
    expect publish("site --skip 'blog/*'")
      == CommandResult { stdout: "upload index.html\nskipped blog/index.html\n" }
  })
}

test "a script doesn't wait for a skipped page because of another site's address in a comment" {
  with_host(() => {
    write_build("site", [
      ("a.js", "/* See https://wordpress.org/blog/ */"),
      ("blog/index.html", "Draft"),
    ])
    expect publish("site --skip 'blog/*'")
      == CommandResult { stdout: "upload a.js\nupload index.html\nskipped blog/index.html\n" }
  })
}

test "a server page waits for its skipped stylesheet, and keeps its old one" {
  with_host(() => {
    write_build("first", [("1.css", `a{}`), ("c.php", `<link rel="stylesheet" href="1.css">`)])
    publish_cleanly("first")
    write_build("next", [("2.css", `b{}`), ("c.php", `<link rel="stylesheet" href="2.css">`)])
    expect expect_no_writes("next --skip 2.css") == CommandResult {
      exit_code: 1,
      stdout: "waiting 1.css: c.php refers to it\nskipped 2.css\nheld c.php: waits for 2.css\n",
    }

    expect publish("next") == CommandResult { stdout: "upload 2.css\nupload c.php\nretire 1.css\n" }
  })
}

test "a server page that only links to a skipped file goes up" {
  with_host(() => {
    write_build("site", [("m.pdf", "M"), ("c.php", `<a href="m.pdf">m</a>`)])
    expect publish("site --skip m.pdf")
      == CommandResult { stdout: "upload c.php\nupload index.html\nskipped m.pdf\n" }
  })
}

test "the client's file is no conflict while it's skipped, and --skip outranks --approve" {
  with_host(() => {
    write_build("site", [("index.html", "<h1>Shop</h1>"), ("menu.pdf", "A")])
    publish_cleanly("site")
    Peers.client_saves("menu.pdf", "B")
    write_build("site", [("index.html", "<h1>Store</h1>"), ("menu.pdf", "C")])
    expect publish("site --skip menu.pdf")
      == CommandResult { stdout: "upload index.html\nskipped menu.pdf\n" }

    run = expect_no_writes("site")
    expect_conflict(run, "menu.pdf", "the client edited it")
    expect publish("site {approval_in(run)} --skip menu.pdf")
      == CommandResult { stdout: "skipped menu.pdf\n" }
    expect Peers.contents("menu.pdf") == "B"
  })
}

test "a skipped file is only made a redirect, or retired, by a later run" {
  with_host(() => {
    write_build("first", [("old.html", "Old"), ("old.png", "P")])
    publish_cleanly("first")
    write_build("next")
    write_file("next.moves", "old.html -> index.html")
    expect expect_no_writes("next --moves next.moves --skip 'old.*'") == CommandResult {}
    expect publish("next --moves next.moves")
      == CommandResult { stdout: "redirect old.html -> index.html\nretire old.png\n" }
  })
}

test "a plan has one line for each file in the build that a pattern matches" {
  with_host(() => {
    write_build("site", [("a.map", ""), ("js/a.map", ""), ("B.MAP", ""), ("a.map.txt", "")])
    (options, skipped) = each(
      ("--skip a.map", "a.map"),
      ("--skip '*.map' --skip 'js/*'", "a.map js/a.map"),
      ("--skip 'a.ma?'", ""),
      ("--skip '*'", "B.MAP a.map a.map.txt index.html js/a.map"),
    )
    lines = skipped.words().map(path => "skipped {path}")
    run = preview("site {options}")
    expect run.exit_code == 0 and run.stdout.lines().size == 5
    others = run.stdout.lines().filter(line => not line.starts_with("would upload "))
    expect others.map(line => Text(line)) == lines
  })
}

test "a skipped file isn't merged, kept or copied, and a later run merges it as usual" {
  with_host(() => {
    open_shop()
    skipped = "skipped index.html\n"
    expect expect_no_writes("first --merge --skip index.html") == CommandResult { stdout: skipped }
    expect publish("next --merge --skip index.html")
      == CommandResult { stdout: "upload b.css\nwaiting a.css: index.html refers to it\n{skipped}" }

    expect preview("next --merge --copies seen --skip index.html").exit_code == 0
    expect saved_copies() == []
    expect publish("next --merge")
      == CommandResult { stdout: "merge index.html\nretire a.css\n{kept}" }
    expect Peers.contents("index.html") == shop("b.css", "Shop", "9-6")
  })
}

test "skipped files are listed after the kept ones, and before the problems" {
  with_host(() => {
    open_shop()
    write_file("first/menu.html", `<a href="draft.html">`)
    write_file("first/draft.html", "Soon")
    expect expect_no_writes("first --merge --skip draft.html") == CommandResult {
      exit_code: 1,
      stdout: """
        {kept}skipped draft.html
        held menu.html: waits for draft.html
        broken menu.html: links to draft.html, which isn't on the host

        """,
    }
  })
}

test "a skipped file is only downloaded if it's read for its references" {
  with_host(() => {
    publish_cleanly("one")
    write_file("two/.env", "ours")
    Peers.client_saves(".env", "theirs")
    Peers.client_saves("about.html", `<img src="img/one.png">`)
    since = checkpoint()
    run = publish("two --moves two.moves --skip .env --skip about.html")
    expect run.exit_code == 0 and since.outgoing_calls("GET /files/.env").is_empty()
    expect run.stdout.ends_with("waiting img/one.png: about.html refers to it\nskipped .env\n")
  })
}

test "whatever interrupts a run, the next can skip its files, and the one after finishes it" {
  set_time_limit(120s)
  with_host(() => {
    publish_cleanly("one")
    _ = simulate(() => publish("two --moves two.moves"))
    wait(1m)  // A write that the host has yet to carry out can't be called back.
    expect expect_no_writes("two --moves two.moves --skip '*'").exit_code == 0
    run = publish("one")
    expect (run.exit_code, run.stderr) == (0, "")
    expect_live("one")
    expect forgotten_files("one", run) == []
  })
}

// ## Random histories

// Writes a release to the disk, and returns the arguments that name it.
fn stage(release: Release, folder: Str) -> Text {
  for path, contents in release.files { write_file("{folder}/{path}", contents) }
  write_file("{folder}.moves", release.moves_file())
  "{folder} --moves {folder}.moves"
}

// Returns options that approve every conflict in a report.
fn approve_all(run: CommandResult) -> Text {
  approvals = run.stdout.lines().filter_map(line => line.cut_text("--approve ").1)
  for approval in approvals { Peers.approve_losing(approval.cut('@').0) }
  approvals.map(approval => " --approve {approval}").join("")
}

// Returns the path of the file that the client deleted, if that's what they did.
fn client_meddles(edit rng: random.Rng) -> Text? {
  page = pick(edit rng, pages)
  match rng.below(8) {
    0 => Peers.client_saves(page, random_page(edit rng, styles, images))
    1 => Peers.client_saves(page, redirect_to("/{pick(edit rng, pages)}"))
    2 => Peers.client_saves(pick(edit rng, images), "the client's picture")
    3 => {
      deleted = if rng.below(2) == 0 { page } else { pick(edit rng, images) }
      Peers.client_deletes(deleted)
      return deleted
    }
    else => {}
  }

  none
}

// Whether a release says that a page is gone, or that it leads to one that is.
fn is_gone(page: Str, release: Release, redirects: Map<Text, Text>) -> Bool {
  var at = Text(page)
  for _ in pages {
    if release.files.has(at) { return false }
    at = release.moves.get(at) else redirects.get(at) else return false
    if at == "gone" { return true }
  }

  false
}

// Publishes a release, perhaps only in part, and checks what the fake can't see in a single write.
fn publish_checked(release: Release, arguments: Str, skipped: [Str]) {
  had = Peers.paths()
  redirects = Map.of_pairs(had.filter_map(path => (copy path, try Peers.redirect(path))))
  _ = Peers.take_writes()
  run = publish(arguments)
  expect run.exit_code is 0 | 1 or run.stderr.contains("403")

  writes = Peers.take_writes()
  for path in skipped {
    expect not writes.has("PUT {path}") and not writes.has("DELETE {path}")
    expect not ["waiting", "conflict", "held"].any(word => run.stdout.contains("{word} {path}:"))
  }

  lost = had.filter(path => Peers.contents(path) is none)
  expect lost.all(path => not pages.has(path) or is_gone(path, release, redirects))
  if run.exit_code == 3 { return }

  expect not Peers.linked().any(path => lost.has(path))
  for path, contents in release.files {
    expect run.stdout.contains("skipped {path}\n") == skipped.has(path)
    if skipped.has(path) { continue }
    is_reported = run.stdout.contains("held {path}:") or run.stdout.contains("conflict {path}:")
    expect (Peers.contents(path) == contents) != is_reported
  }

  expect expect_no_writes(arguments).exit_code == run.exit_code
}

test "the rules hold through any releases, stops and edits, and a sound release mends all" (
  seed: u64,
  etags_follow_contents: Bool,
  no_etag_on_write: Bool,
  botches_replies: Bool,
) {
  set_time_limit(120s)
  check_history(seed, etags_follow_contents, no_etag_on_write, botches_replies, skips_files: false)
}

test "the rules hold through any history in which releases skip files, and those are never touched" (
  seed: u64,
  etags_follow_contents: Bool,
  no_etag_on_write: Bool,
  botches_replies: Bool,
) {
  set_time_limit(120s)
  check_history(seed, etags_follow_contents, no_etag_on_write, botches_replies, skips_files: true)
}

fn check_history(
  seed: u64,
  etags_follow_contents: Bool,
  no_etag_on_write: Bool,
  botches_replies: Bool,
  skips_files: Bool,
) {
  with_host(() => {
    if etags_follow_contents { Peers.add_quirk(:etags_follow_contents) }
    if no_etag_on_write { Peers.add_quirk(:no_etag_on_write) }

    var rng = random.new(seed), deleted = List<Text>()
    for number in 0..6 {
      release = random_release(edit rng, is_sound: false)
      var arguments = stage(release, "release{number}")
      if client_meddles(edit rng) is some(path) { deleted.push(path) }
      if rng.below(3) == 0 { arguments += approve_all(preview(arguments)) }
      skipped = (pages + styles + images).filter(_ => skips_files and rng.below(5) == 0)
      for path in skipped { arguments += " --skip {path}" }

      Peers.expect_new_pages(release.files.keys().filter(path => not deleted.has(path)))
      Peers.refuse_writes_after(if rng.below(3) == 0 { rng.below(8) } else { none })
      if botches_replies { Peers.botch_next_reply() }
      publish_checked(release, arguments, skipped)
    }

    release = random_release(edit rng, is_sound: true)
    arguments = stage(release, "last")
    Peers.expect_new_pages(release.files.keys())
    Peers.refuse_writes_after(none)

    // Overriding the client's page can free an image that they edited, which needs approval too.
    first = publish(arguments + approve_all(preview(arguments)))
    publish_cleanly(arguments + approve_all(first))
    for path, contents in release.files { expect Peers.contents(path) == contents }
    for from, to in release.moves { expect Peers.redirect(from) == to }
    for path in Peers.paths() {
      expect release.files.has(path)
        or release.moves.has(path)
        or Peers.contents(path) == "the client's picture"
    }
  })
}

// A page has three fields, with a piece between them that never changes. Each shows an image.
fn page_of(fields: [Text]) -> Text {
  List.filled_by(3, at => "<hr id={at}><img id={at} src=\"{fields[at]}\">").join("")
}

// A model of merging, field by field. Returns none for a clash.
fn merge_fields(base: [Text], client: [Text], build: [Text]) -> List<Text>? {
  var merged = List<Text>()
  for at, was in base {
    if client[at] != was and build[at] != was and client[at] != build[at] { return none }
    merged.push(if client[at] != was { client[at] } else { build[at] })
  }

  merged
}

test "through any releases, edits, stops and approvals, the live page is what the model says" (
  seed: u64,
  etags_follow_contents: Bool,
  no_etag_on_write: Bool,
) {
  set_time_limit(120s)
  with_host(() => {
    if etags_follow_contents { Peers.add_quirk(:etags_follow_contents) }
    if no_etag_on_write { Peers.add_quirk(:no_etag_on_write) }

    var rng = random.new(seed), build: List<Text> = ["g.png", "g.png", "h.png"]
    var base = copy build, live = copy build
    for number in 0..8 {
      if number > 0 {
        if rng.below(3) > 0 { build[rng.below(3)] = pick(edit rng, images) }
        if rng.below(2) == 0 {
          live[rng.below(3)] =
            pick(edit rng, images.filter(image => Peers.contents(image) is not none))
        }

        if Peers.contents("index.html") != page_of(live) {
          Peers.client_saves("index.html", page_of(live))
        }
      }

      folder = "release{number}"
      page = page_of(build)
      write_build(folder, build.map(image => (image[..], "picture")) + [("index.html", page)])

      is_merging = rng.below(4) > 0
      var arguments = if is_merging { "{folder} --merge" } else { copy folder }
      var outcome = merge_fields(base, live, build)
      if not is_merging and live != base and live != build { outcome = none }
      if outcome is none and rng.below(2) == 0 {
        arguments += " {approval_in(preview(arguments))}"
        outcome = build
      }

      // Here it's the model that says whether an edit was lost, and not the fake.
      if outcome is not none { Peers.approve_losing("index.html") }
      if number > 0 and rng.below(3) == 0 {
        _ = Peers.take_writes()
        Peers.refuse_writes_after(rng.below(2))
        stopped = publish(arguments)
        Peers.refuse_writes_after(none)
        expect stopped.exit_code is 0 | 1 or stopped.stderr.contains("403")
      }

      if rng.below(3) == 0 { Peers.botch_next_reply() }
      run = publish(arguments)
      if outcome is some(fields) { (base, live) = (build, fields) }
      expect Peers.contents("index.html") == page_of(live)
      expect run.exit_code == if outcome is none { 1 } else { 0 }
      expect run.stdout.contains(kept) == (outcome is not none and live != build)
      expect Peers.paths() == Set.of(live + build + ["index.html"]).keys().sorted()
    }
  })
}
