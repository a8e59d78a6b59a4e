// What a release uploads, retires and reports.
import server/scenarios {
  Behavior, CommandResult, Peers, checkpoint, set_peer_behavior, write_file,
}
import ../fake_host { FakeHost }
import ./commands { expect_no_writes, publish, publish_cleanly, with_host, write_build }
import ./shop { shop }

with scenarios
with Peers = FakeHost.new()

test "a site goes up in link order, and a second run only lists the host" {
  with_host(() => {
    expect publish("one") == CommandResult {
      stdout: "upload img/one.png\nupload one.css\nupload about.html\nupload index.html\n",
    }

    expect Peers.contents("img/one.png") == "one"

    since = checkpoint()
    expect publish("one") == CommandResult {}
    expect since.outgoing_calls("").size == 1
  })
}

test "a missing image holds back all that would show it" {
  with_host(() => {
    write_file("one/one.css", `body { background: url("missing.png") }`)
    run = publish("one")
    expect run.exit_code == 1 and Peers.paths() == ["img/one.png"]
    expect run.stdout.contains("held one.css: needs missing.png, which isn't on the host\n")
    expect run.stdout.contains("held about.html: waits for one.css\n")
  })
}

test "a release retires what it has replaced, once nothing refers to it" {
  with_host(() => {
    publish_cleanly("one")
    expect publish("two") == CommandResult {
      stdout: """
        upload img/two.png
        upload two.css
        upload team/index.html
        upload index.html
        waiting about.html: it has left the build, and no move says what became of it
        waiting img/one.png: one.css refers to it
        waiting one.css: about.html refers to it

        """,
    }

    expect publish("two --moves two.moves") == CommandResult {
      stdout: "redirect about.html -> team/index.html\nretire one.css\nretire img/one.png\n",
    }
  })
}

test "an image waits for the page that runs its script by way of another, and not for a link" {
  with_host(() => {
    write_build("first", [
      ("js/main.js", `import "./gallery.js"`),
      ("js/gallery.js", `i.src = "img/a.png"`),
      ("shop/img/a.png", "A"),
      ("blog/img/a.png", "A"),
    ])
    publish_cleanly("first")
    Peers.client_saves("shop/sale.html", `<script type="module" src="/js/main.js"></script>`)
    Peers.client_saves("blog/post.html", `<a href="/shop/sale.html">Sale</a>`)
    write_build("next")
    expect publish("next") == CommandResult {
      stdout: """
        retire blog/img/a.png
        waiting js/gallery.js: js/main.js refers to it
        waiting js/main.js: shop/sale.html refers to it
        waiting shop/img/a.png: js/gallery.js refers to it

        """,
    }

    Peers.client_saves("shop/sale.html", "Over")
    expect publish("next") == CommandResult {
      stdout: "retire js/main.js\nretire js/gallery.js\nretire shop/img/a.png\n",
    }
  })
}

test "an image waits for a page that shows it by an include, by fetched data or from its <base>" {
  with_host(() => {
    write_build("first", [("shop/img/a.png", "A")])
    publish_cleanly("first")
    files: List<(Str, Str)> = each(
      [
        ("inc/top.php", `<img src="img/a.png">`),
        ("shop/index.php", `<?php include "../inc/top.php"; ?>`),
      ],
      [
        ("data/items.json", `["img/a.png"]`),
        ("js/a.js", `fetch("/data/items.json")`),
        ("shop/s.html", `<script src="/js/a.js"></script>`),
      ],
      [
        ("js/a.js", `i.src = "img/a.png"`),
        ("a.html", `<base href="/shop/"><script src="/js/a.js"></script>`),
      ],
    )
    for (path, contents) in files { Peers.client_saves(path, contents) }
    write_build("next")
    expect expect_no_writes("next")
      == CommandResult { stdout: "waiting shop/img/a.png: {files[0].0} refers to it\n" }
  })
}

test "an image that the client starts to use during the uploads isn't retired" {
  with_host(() => {
    publish_cleanly("one")
    Peers.client_saves_during_run("news.html", `<img src="img/one.png">`)
    run = publish("two --moves two.moves")
    expect run.stdout.ends_with("retire one.css\nwaiting img/one.png: news.html refers to it\n")
  })
}

test "a page that's listed and isn't sent is never taken to need nothing" {
  with_host(() => {
    publish_cleanly("one")
    Peers.client_saves("news.html", `<img src="img/one.png">`)
    for status in [201, 202, 205, 206, 301, 304, 400, 401, 403, 404, 410, 429, 500, 503] {
      set_peer_behavior("host", Behavior { path: "/files/news.html", response: :status(status) })
      run = publish("two --moves two.moves")
      expect Peers.contents("img/one.png") == "one"
      expect run.exit_code == 3 and run.stderr.contains("can't download news.html")
    }
  })
}

test "a page that the client deletes between the listing and the download has simply gone" {
  with_host(() => {
    publish_cleanly("one")
    Peers.client_saves("news.html", `<img src="img/one.png">`)
    Peers.client_deletes_during_run("news.html", :before_download_of("news.html"))
    publish_cleanly("two --moves two.moves")
    expect Peers.contents("img/one.png") is none
  })
}

test "a plan says what publishing then does, and changes nothing" {
  with_host(() => {
    publish_cleanly("one")
    planned = expect_no_writes("two --moves two.moves", command: "plan")
    expect planned.exit_code == 0
    expect planned.stdout
      == publish("two --moves two.moves").stdout.lines().map(line => "would {line}\n").join("")
  })
}

test "broken links are reported, including those that are written with the site's address" {
  with_host(() => {
    publish_cleanly("one")
    Peers.client_saves("news.html", `<a href="https://www.example.com/sale.html">`)
    expect publish("one") == CommandResult {
      exit_code: 1,
      stdout: "broken news.html: links to sale.html, which isn't on the host\n",
    }
  })
}

test "a folder that has no page is reported once, as lacking its index.html" {
  with_host(() => {
    publish_cleanly("one")
    Peers.client_saves("news.html", `<a href="sale/">` + each("", `<a href="sale/index.html">`))
    expect publish("one").stdout
      == "broken news.html: links to sale/index.html, which isn't on the host\n"
  })
}

const windows_css = "a \{ background: url(\"data:image/svg+xml,\\\r\n<svg/>\"), url(b.png) }\r\n"

test "the client's stylesheet keeps its image, though a string goes on over a CR LF" {
  with_host(() => {
    write_build("first", [("b.png", "B")])
    publish_cleanly("first")
    Peers.client_saves("c.css", windows_css)
    write_build("next")
    expect expect_no_writes("next")
      == CommandResult { stdout: "waiting b.png: c.css refers to it\n" }
  })
}

test "the build's stylesheet goes up after its image, though a string goes on over a CR LF" {
  with_host(() => {
    write_build("site", [
      ("index.html", `<link rel="stylesheet" href="c.css">`),
      ("c.css", windows_css),
      ("b.png", "B"),
    ])
    expect publish("site")
      == CommandResult { stdout: "upload b.png\nupload c.css\nupload index.html\n" }
  })
}
