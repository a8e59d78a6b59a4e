// Runs that are killed, let down by the host or overtaken by the client.
import tasks
import server/scenarios {
  Behavior, CommandResult, Peers, checkpoint, set_peer, set_peer_behavior, start_command, wait,
  wait_for, write_file,
}
import ../fake_host { FakeHost }
import ./commands {
  approval_in, expect_live, forgotten_files, preview, publish, publish_cleanly, releases,
  site_options, with_host,
}

with scenarios
with Peers = FakeHost.new()

test "whatever interrupts a run, the next one finishes it or goes back, with no conflict" {
  set_time_limit(120s)
  with_host(() => {
    publish_cleanly("one")
    _ = simulate(() => publish("two --moves two.moves"))
    next = each("one", "two")
    run = publish(next)
    expect (run.exit_code, run.stderr) == (0, "")
    expect_live(next)
    expect forgotten_files(next, run) == []
  })
}

test "whatever interrupts a second move, no redirect ever takes two hops" {
  set_time_limit(120s)
  with_host(() => {
    publish_cleanly("two --moves two.moves")
    _ = simulate(() => publish("three --moves three.moves"))
    publish_cleanly("three --moves three.moves")
    expect Peers.redirect("about.html") == "people.html"
    expect Peers.redirect("team/index.html") == "people.html"
  })
}

// Has the client put each file that a run reported changing back as it was in release one. Returns
// those files, each with what the client left there.
fn undo_reported_changes(run: CommandResult) -> List<(Text, Text?)> {
  run.stdout.lines().filter_map(line => {
    ["upload" | "redirect" | "retire", path, ..] = line.words().list() else return none
    earlier = releases.first_where(((built, _)) => built == "one/{path}")?.1
    if earlier is some(text) { Peers.client_saves(path, text) } else { Peers.client_deletes(path) }
    (Text(path), copy earlier)
  })
}

// Where ETags follow contents, a file that's put back looks just as if it had never been written.
test "whatever interrupts a run, the changes that it reported stay undone if the client undoes them" {
  set_time_limit(120s)
  with_host(() => {
    Peers.add_quirk(:etags_follow_contents)
    publish_cleanly("one")
    if each(false, true) { Peers.add_quirk(:no_etag_on_write) }
    run = simulate(() => publish("two --moves two.moves"))
    wait(1m)  // A write that the host has yet to carry out can't be called back.
    undone = undo_reported_changes(run)
    expect publish("two --moves two.moves").exit_code is 0 | 1
    for (path, contents) in undone { expect Peers.contents(path) == contents }
  })
}

test "an edit in the middle of a run is kept" {
  with_host(() => {
    publish_cleanly("one")
    Peers.client_saves_during_run("index.html", "Closed on Monday")
    run = publish("two")
    expect run.exit_code == 1 and run.stdout.contains("conflict index.html")
    expect Peers.contents("index.html") == "Closed on Monday"
  })
}

test "an edit between the listing and the download is reported as the version that it is" {
  with_host(() => {
    publish_cleanly("one")
    Peers.client_saves("index.html", "Closed on Monday")
    Peers.client_saves_during_run(
      "index.html",
      "Closed all week",
      :before_download_of("index.html"),
    )
    run = publish("one")
    Peers.approve_losing("index.html")
    expect publish("one {approval_in(run)}") == CommandResult { stdout: "upload index.html\n" }
  })
}

test "an edit that the client undoes during a survey, and then redoes, is still theirs" {
  with_host(() => {
    Peers.add_quirk(:etags_follow_contents)
    publish_cleanly("one")
    original = Peers.contents("index.html") else panic("it was published")
    Peers.client_saves("index.html", "Closed on Monday")
    Peers.client_saves_during_run("index.html", original, :before_download_of("index.html"))
    publish_cleanly("one")

    Peers.client_saves("index.html", "Closed on Monday")
    expect publish("two").stdout.contains("conflict index.html: the client edited it")
    expect Peers.contents("index.html") == "Closed on Monday"
  })
}

test "a page that the client rolls back stays theirs, though its write's ETag was never learned" {
  with_host(() => {
    publish_cleanly("one")
    original = Peers.contents("index.html") else panic("it was published")
    if each(true, false) { Peers.add_quirk(:no_etag_on_write) } else { Peers.botch_next_reply() }
    write_file("one/index.html", "A new front page")
    Peers.client_saves_during_run("index.html", original, :after_write_of("index.html"))
    for _ in 0..3 {
      expect publish("one").stdout.contains("conflict index.html: the client edited it")
      expect Peers.contents("index.html") == original
    }
  })
}

test "an image that the client rolls back after a killed run stays theirs" {
  with_host(() => {
    Peers.add_quirk(:etags_follow_contents)
    publish_cleanly("one")
    write_file("one/img/one.png", "A new picture")
    write_file("one/news.html", "A new page")
    set_peer_behavior("host", Behavior { path: "/files/news.html", response: :stall })
    process = start_command("publish one {site_options}")
    wait(5s)
    expect process.stdout() == "upload img/one.png\n"
    process.signal(:kill)
    _ = process.wait_for_exit(1s)

    set_peer_behavior("host", Behavior { path: "/files/news.html" })
    Peers.client_saves("img/one.png", "one")
    expect publish("one").stdout.contains("conflict img/one.png: the client edited it")
    expect Peers.contents("img/one.png") == "one"
  })
}

test "a new page that the client deletes stays deleted, though the host gave it no ETag" {
  with_host(() => {
    Peers.add_quirk(:no_etag_on_write)
    Peers.client_deletes_during_run("about.html", :after_write_of("about.html"))
    expect publish("one").stdout.contains("conflict about.html: the client deleted it")
    expect Peers.contents("about.html") is none
  })
}

test "a run gets past a host that often fails" {
  with_host(() => {
    set_peer("host", :flaky(20))
    publish_cleanly("one")
    expect_live("one")
  })
}

test "a run stops if the host confirms a file and keeps the old one" {
  with_host(() => {
    write_file("one/.htaccess", "Options +Indexes")
    publish_cleanly("one")
    write_file("one/.htaccess", "Options -Indexes")
    Peers.add_quirk(:keeps_old_version(".htaccess"))
    _ = Peers.take_writes()
    Peers.refuse_writes_after(20)
    run = publish("one")
    expect run.exit_code == 3
      and run.stderr.contains("can't change .htaccess: the host has confirmed 3")
    expect Peers.take_writes().count(write => write == "PUT .htaccess") == 3
    expect_live("one")
  })
}

test "a file that the host confirms and doesn't keep looks like one that the client deleted" {
  with_host(() => {
    if each(false, true) { Peers.add_quirk(:no_etag_on_write) }
    write_file("one/.htaccess", "Options -Indexes")
    Peers.add_quirk(:discards(".htaccess"))
    run = publish("one")
    expect run.exit_code == 1 and run.stdout.contains("conflict .htaccess: the client deleted it")
  })
}

test "a write is tried six times, unless the host refuses it outright" {
  with_host(() => {
    status = each(503, 403)
    set_peer_behavior("host", Behavior { path: "/files/about.html", response: :status(status) })
    since = checkpoint()
    expect publish("one").exit_code == 3
    expect since.outgoing_calls("PUT /files/about.html").size == if status == 503 { 6 } else { 1 }
  })
}

test "each file gets its own tries, as far apart as the host asks" {
  with_host(() => {
    Peers.add_quirk(:refuses_each_write_twice)
    started = Clock.now()
    expect publish("one").exit_code == 0
    expect Clock.now() - started >= 800s
    expect_live("one")
  })
}

test "a run waits for a write that an earlier one left in doubt, and only then" {
  with_host(() => {
    status = each(403, 500)
    set_peer_behavior("host", Behavior { path: "/files/one.css", response: :status(status) })
    stopped = publish("one")
    expect stopped.exit_code == 3 and stopped.stderr.contains("can't change one.css")
    expect Peers.paths() == ["img/one.png"]

    set_peer_behavior("host", Behavior { path: "/files/one.css" })
    expect publish("one").stdout
      .starts_with(if status == 500 { "wait 60s" } else { "upload one.css" })
    expect_live("one")
  })
}

test "a write stays in doubt for the next run, though later rounds went well" {
  with_host(() => {
    Peers.botch_next_reply()
    publish_cleanly("one")
    expect preview("one").stdout.starts_with("would wait")

    started = Clock.now()
    expect publish("one").stdout.starts_with("wait 60s")
    expect Clock.now() - started >= 60s
    expect publish("one") == CommandResult {}
  })
}

test "a removal that lands late doesn't take a file from the next release" {
  with_host(() => {
    publish_cleanly("one")
    set_peer_behavior("host", Behavior { path: "/files/img/one.png", response: :late(25s) })
    process = start_command("publish two --moves two.moves {site_options}")
    wait_for(10s, () => process.stdout().contains("retire one.css"))
    wait(100ms)
    process.signal(:term)
    _ = process.wait_for_exit(1s)
    expect Peers.contents("img/one.png") == "one"

    set_peer_behavior("host", Behavior { path: "/files/img/one.png" })
    publish_cleanly("one")
    wait(1m)
    expect_live("one")
  })
}

test "an image that a stopped run left is the publisher's, though the next release lacks it" {
  with_host(() => {
    publish_cleanly("one")
    set_peer_behavior("host", Behavior { path: "/files/img/two.png", response: :late(25s) })
    process = start_command("publish two {site_options}")
    wait(500ms)
    process.signal(:term)
    _ = process.wait_for_exit(1s)

    set_peer_behavior("host", Behavior { path: "/files/img/two.png" })
    expect publish("one").stdout.ends_with("writes\nretire img/two.png\n")
  })
}

test "of two runs at once, one gives way or goes second" {
  with_host(() => {
    runs = simulate(only: [], () => tasks.map(["one", "two"], release => publish(release)))
    expect runs.any(run => run.exit_code == 0)
    expect runs.all(run => run.exit_code == 0 or run.stderr.contains("another run is using"))
  })
}
