// Plans with --copies.
import server/scenarios { CommandResult, Peers, read_file, write_file }
import ../fake_host { FakeHost }
import ./commands {
  approval_in, expect_conflict, preview, publish, publish_cleanly, saved_copies, with_host,
}
import ./shop { merge_shop, open_shop, shop }

with scenarios
with Peers = FakeHost.new()

test "a clash can be seen beside its base, and then approved" {
  with_host(() => {
    merge_shop()
    write_file("next/index.html", shop("b.css", "Shop", "8-5"))
    run = preview("next --merge --copies seen")
    expect_conflict(run, "index.html", "the client's edits clash with the build's")
    expect run.stdout.lines().size == 1
    expect read_file("seen/client/index.html") == shop("b.css", "Shop", "9-6")
    expect read_file("seen/base/index.html") == shop("b.css", "Shop", "9-5")

    Peers.approve_losing("index.html")
    expect publish("next --merge {approval_in(run)}")
      == CommandResult { stdout: "upload index.html\n" }
    expect Peers.contents("index.html") == shop("b.css", "Shop", "8-5")
  })
}

test "each conflict and kept file has the copies that exist, and nothing else is saved" {
  with_host(() => {
    open_shop()
    for path in ["b/deleted.css", "b/left.css", "b/photo.png"] { write_file("first/{path}", path) }
    publish_cleanly("first --merge")
    for path in ["b/deleted.css", "b/photo.png", "added.html"] { write_file("next/{path}", "new") }
    Peers.client_deletes("b/deleted.css")
    for path in ["b/left.css", "b/photo.png", "added.html", "news.html"] {
      Peers.client_saves(path, "their {path}")
    }

    expect preview("next --merge --copies seen") == preview("next --merge")
    expect saved_copies() == [
      "base/b/deleted.css", "base/b/left.css", "base/index.html", "client/added.html",
      "client/b/left.css", "client/b/photo.png", "client/index.html",
    ]

    expect read_file("seen/client/b/photo.png") == "their b/photo.png"
    expect read_file("seen/base/b/left.css") == "b/left.css"
    expect read_file("seen/client/index.html") == shop("a.css", "Shop", "9-6")
    expect read_file("seen/base/index.html") == shop("a.css", "Shop", "9-5")
  })
}

test "a copy is the version that its approval names, though the client edits it during the run" {
  with_host(() => {
    publish_cleanly("one")
    path = each("index.html", "img/one.png")
    Peers.client_saves(path, "Monday")
    Peers.client_saves_during_run(path, "Tuesday", :before_download_of(path))
    if each(false, true) {
      Peers.add_quirk(:no_etag_on_download)
      stopped = preview("one --copies seen")
      expect stopped.exit_code == 3 and stopped.stderr.contains("can't save a copy of {path}")
      expect saved_copies() == []
    }

    run = preview("one --copies seen")
    expect read_file("seen/client/{path}") == "Tuesday"
    Peers.approve_losing(path)
    expect publish("one {approval_in(run)}") == CommandResult { stdout: "upload {path}\n" }
  })
}

test "whatever fails, a plan that ends has saved whole copies" {
  with_host(() => {
    open_shop()
    run = simulate(() => preview("next --copies seen"))
    if run.stdout.contains("conflict") {
      expect read_file("seen/client/index.html") == shop("a.css", "Shop", "9-6")
      expect read_file("seen/base/index.html") == shop("a.css", "Shop", "9-5")
    }
  })
}
