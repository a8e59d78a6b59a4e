// Runs with --merge.
import server/scenarios {
  Behavior, CommandResult, Peers, main_host, read_file, set_peer_behavior, start_command, wait,
  write_file,
}
import ../document { hash_of }
import ../fake_host { FakeHost }
import ./commands {
  approval_in, client_edits, expect_conflict, expect_no_writes, kill_during_write_of, preview,
  publish, publish_cleanly, site_options, with_host, write_build,
}
import ./shop { kept, merge_shop, open_shop, shop, write_shop }

with scenarios
with Peers = FakeHost.new()

fn has_base(contents: Str) -> Bool { read_file("state/bases/{hash_of(contents)}") == contents }

test "every publish remembers the bases, and drops those that are out of date" {
  with_host(() => {
    Peers.client_saves("a.css", "found")
    for page in ["first", "second"] {
      write_build("site", [("index.html", page), ("a.css", "found")])
      publish_cleanly("site")
    }

    expect has_base("found") and has_base("second") and not has_base("first")

    Peers.client_saves("index.html", "edited")
    write_file("site/index.html", "third")
    expect publish("site").exit_code == 1
    expect has_base("second") and not has_base("third")
  })
}

test "the client's edit is carried into each release, until the build has it too" {
  with_host(() => {
    if each(false, true) { Peers.add_quirk(:etags_follow_contents) }
    if each(false, true) { Peers.add_quirk(:no_etag_on_write) }
    merge_shop()
    expect_conflict(expect_no_writes("next"), "index.html", "the client edited it")
    write_file("next/index.html", shop("b.css", "Store", "9-5"))
    expect_conflict(expect_no_writes("next"), "index.html", "the client edited it")
    expect publish("next --merge") == CommandResult { stdout: "merge index.html\n{kept}" }
    expect Peers.contents("index.html") == shop("b.css", "Store", "9-6")

    write_file("next/index.html", shop("b.css", "Store", "9-6"))
    expect expect_no_writes("next --merge") == CommandResult {}
    write_file("next/index.html", shop("b.css", "Market", "9-6"))
    expect publish("next") == CommandResult { stdout: "upload index.html\n" }
  })
}

test "a clash leaves the file alone, and an approval outranks --merge" {
  with_host(() => {
    merge_shop()
    write_file("next/index.html", shop("b.css", "Shop", "8-5"))
    run = expect_no_writes("next --merge")
    expect_conflict(run, "index.html", "the client's edits clash with the build's")
    expect run.stdout.lines().size == 1

    page = each(shop("b.css", "Shop", "8-5"), shop("b.css", "Store", "9-5"))
    write_file("next/index.html", page)
    Peers.approve_losing("index.html")
    expect publish("next --merge {approval_in(run)}")
      == CommandResult { stdout: "upload index.html\n" }
    expect Peers.contents("index.html") == page
  })
}

test "a merge is held, and keeps files, by what its result refers to" {
  with_host(() => {
    write_build("first", [
      ("index.html", `<h1>Shop</h1><img src="a.png"><hr><p>Hi</p>`),
      ("a.png", "A"),
    ])
    publish_cleanly("first")
    client_edits("index.html", "Hi", `<img src="a.png">`)
    write_build("next", [("index.html", `<h1>Shop</h1><img src="z.png"><hr><p>Hi</p>`)])
    expect expect_no_writes("next --merge") == CommandResult {
      exit_code: 1,
      stdout: """
        waiting a.png: index.html refers to it
        held index.html: needs z.png, which isn't on the host
        broken index.html: needs z.png, which isn't on the host

        """,
    }

    write_file("next/z.png", "Z")
    expect publish("next --merge") == CommandResult {
      stdout: "upload z.png\nmerge index.html\nwaiting a.png: index.html refers to it\n{kept}",
    }

    expect Peers.contents("index.html")
      == `<h1>Shop</h1><img src="z.png"><hr><p><img src="a.png"></p>`
  })
}

test "a merge waits for what its result names from the client's page that includes it" {
  with_host(() => {
    write_build("first", [("parts/nav.html", "<p>A</p><hr><p>B</p>")])
    publish_cleanly("first")
    client_edits("parts/nav.html", "A", "C")
    Peers.client_saves("shop/index.php", `<?php include "../parts/nav.html"; ?>`)
    write_build("next", [
      ("parts/nav.html", `<p>A</p><hr><p><script>s("x.css")</script></p>`),
      ("shop/x.css", `a{b:url(no.png)}`),
    ])
    expect expect_no_writes("next --merge") == CommandResult {
      exit_code: 1,
      stdout: """
        held parts/nav.html: waits for shop/x.css
        held shop/x.css: needs shop/no.png, which isn't on the host
        broken shop/x.css: needs shop/no.png, which isn't on the host

        """,
    }

    write_file("next/shop/no.png", "picture")
    expect publish("next --merge") == CommandResult {
      stdout: """
        upload shop/no.png
        upload shop/x.css
        merge parts/nav.html
        kept parts/nav.html: it has the client's edits

        """,
    }
  })
}

test "--merge approves nothing else" {
  with_host(() => {
    merge_shop()
    for path in ["next/a.php", "next/old.html", "last/a.php"] { write_file(path, "<a><b><c>") }
    write_file("next/gone.html", "Gone")
    write_file("next/gone.css", "gone")
    publish_cleanly("next --merge")
    for path in ["a.php", "added.html"] {
      Peers.client_saves(path, "<A><b><c>")
      write_file("last/{path}", "<a><b><C>")
    }

    Peers.client_saves("gone.css", "edited")
    Peers.client_saves("old.html", "<A><b><c>")
    Peers.client_deletes("gone.html")
    write_file("last/gone.html", "Back")
    write_shop("last", "b.css")
    write_file("last.moves", "old.html -> index.html")
    run = expect_no_writes("last --merge --moves last.moves")
    expect run.stdout.starts_with(kept)
    expect_conflict(run, "added.html", "the client added it")
    expect_conflict(run, "gone.html", "the client deleted it")
    for path in ["a.php", "gone.css", "old.html"] {
      expect_conflict(run, path, "the client edited it")
    }
  })
}

test "it's a plain conflict if any version or the result is a redirect, or it's past the limit" {
  with_host(() => {
    away = "<meta http-equiv=refresh content=0,index.html>"
    (base, client, build) = each(
      ("{away}<b><c>", "<b><c>", "<b><C>"),
      ("<b><c>", "{away}<b><c>", "<b><C>"),
      ("<b><c>", "{away}<b><c>", "<b><c>"),
      ("<b><c>", "<b><C>", "{away}<b><c>"),
      ("<noscript><a><template>{away}", "<a><template>{away}", "<noscript><a>{away}"),
      ("<b><c>", ">".repeat(210_000) + "<b><c>", "<b><C>"),
    )
    write_build("site", [("a.html", base)])
    publish_cleanly("site")
    Peers.client_saves("a.html", client)
    write_file("site/a.html", build)
    expect_conflict(expect_no_writes("site --merge"), "a.html", "the client edited it")
  })
}

test "in an older state folder, the build's file is the base if that's what was published" {
  with_host(() => {
    open_shop()
    main_host().edit_disk(disk => disk.files.retain((path, _) => not path.contains("bases/")))
    expect_conflict(preview("next --merge"), "index.html", "the client edited it")
    expect preview("first --merge") == CommandResult { stdout: kept }
    expect_conflict(publish("first"), "index.html", "the client edited it")
    publish_cleanly("next --merge")
    expect Peers.contents("index.html") == shop("b.css", "Shop", "9-6")
  })
}

test "a change that both sides made becomes part of the base, though nothing is written" {
  with_host(() => {
    merge_shop()
    client_edits("index.html", "Shop", "Store")
    write_file("next/index.html", shop("b.css", "Store", "9-5"))
    expect expect_no_writes("next --merge") == CommandResult { stdout: kept }

    Peers.client_saves("index.html", shop("b.css", "Shop", "9-6"))
    expect expect_no_writes("next --merge") == CommandResult { stdout: kept }
  })
}

test "a merged page that the client rolls back to an earlier release stays theirs" {
  with_host(() => {
    if each(false, true) { Peers.add_quirk(:etags_follow_contents) }
    open_shop()
    write_file("first/index.html", shop("a.css", "Store", "9-5"))
    is_confirmed = each(true, false)
    if not is_confirmed { Peers.botch_next_reply() }
    earlier = each(shop("a.css", "Shop", "9-5"), shop("a.css", "Shop", "9-6"))
    Peers.client_saves_during_run("index.html", earlier, :after_write_of("index.html"))
    _ = publish("first --merge")

    // README.md gives this limit: with the same ETag, it looks like a write that didn't land.
    if not is_confirmed and earlier.contains("9-6") and Peers.has_quirk(:etags_follow_contents) {
      return
    }

    expect_conflict(publish("first"), "index.html", "the client edited it")
    expect publish("first --merge").exit_code == if is_confirmed { 0 } else { 1 }
    expect Peers.contents("index.html") == earlier
  })
}

test "an edit just before a write, or just after it, is merged too" {
  with_host(() => {
    write_build("site", [("index.html", "<h1>Shop</h1><p>Open 9-5</p>")])
    publish_cleanly("site")
    if each(false, true) { client_edits("index.html", "9-5", "9-6") }
    write_file("site/index.html", "<h1>Store</h1><p>Open 9-5</p>")
    if each(false, true) {
      Peers.allow_merge("index.html", "Sundays")
      Peers.client_saves_during_run("index.html", "<h1>Shop</h1><p>Open 9-6, Sundays</p>")
    } else {
      if each(false, true) { Peers.botch_next_reply() }
      page = "<h1>Store</h1><p>Open 9-6, Sundays</p>"
      Peers.client_saves_during_run("index.html", page, :after_write_of("index.html"))
    }

    run = publish("site --merge")
    expect run.exit_code == 0 and run.stdout.ends_with(kept)
    expect Peers.contents("index.html") == "<h1>Store</h1><p>Open 9-6, Sundays</p>"
  })
}

test "a run that's killed before it sends a merge leaves no doubt about the base" {
  with_host(() => {
    open_shop()
    set_peer_behavior("host", Behavior { path: "/files/b.css", response: :stall })
    process = start_command("publish next --merge {site_options}")
    wait(5s)
    process.signal(:kill)
    _ = process.wait_for_exit(1s)

    set_peer_behavior("host", Behavior { path: "/files/b.css" })
    client_edits("index.html", "9-6", "9-6, Sundays too")
    publish_cleanly("next --merge")
    expect Peers.contents("index.html") == shop("b.css", "Shop", "9-6, Sundays too")
  })
}

test "a merge that the host refuses adds no doubt to what a killed run left about the base" {
  with_host(() => {
    write_build("first", [("index.html", "<h1>Shop</h1><hr><p>9-5</p><hr><i>2026</i>")])
    publish_cleanly("first")
    write_build("next", [("index.html", "<h1>Store</h1><hr><p>9-5</p><hr><i>2026</i>")])
    kill_during_write_of("index.html", "next")
    client_edits("index.html", "9-5", "9-6")
    write_build("last", [("index.html", "<h1>Store</h1><hr><p>9-5</p><hr><i>2027</i>")])
    Peers.refuse_writes_after(0)
    refused = publish("last --merge --settle 1ms")
    expect refused.exit_code == 3 and refused.stderr.contains("403")

    Peers.refuse_writes_after(none)
    expect publish("last --merge --settle 1ms")
      == CommandResult { stdout: "merge index.html\n{kept}" }
    expect Peers.contents("index.html") == "<h1>Store</h1><hr><p>9-6</p><hr><i>2027</i>"
  })
}

test "whatever interrupts a merge, any later release has just its own changes and the client's" {
  set_time_limit(120s)
  with_host(() => {
    open_shop()
    _ = simulate(() => publish("next --merge"))
    write_shop("last", "c.css")
    (release, style) = each(("first", "a.css"), ("next", "b.css"), ("last", "c.css"))
    publish_cleanly("{release} --merge")
    expect Peers.contents("index.html") == shop(style, "Shop", "9-6")
  })
}

test "whatever interrupts a write, a later merge doesn't redo a change that the client undid" {
  set_time_limit(120s)
  with_host(() => {
    write_build("site", [("index.html", "<h1>Shop</h1><p>Open 9-5</p>")])
    publish_cleanly("site")
    if each(true, false) { client_edits("index.html", "9-5", "9-6") }
    write_file("site/index.html", "<h1>Store</h1><p>Open 9-5</p>")
    _ = simulate(() => publish("site --merge"))
    wait(1m)
    if Peers.contents("index.html")?.contains("Store") != true { return }

    Peers.client_saves("index.html", "<h1>Shop</h1><p>Open 9-7</p>")
    expect expect_no_writes("site --merge").exit_code is 0 | 1
  })
}
