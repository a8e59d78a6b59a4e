// Replies that take too long.
import server/scenarios { Behavior, Peers, run_command, set_peer_behavior }
import ../fake_host { FakeHost }
import ./commands { publish, publish_cleanly, site_options, with_host }

with scenarios
with Peers = FakeHost.new()

test "however a listing or a download is drawn out, the run stops on time and changes nothing" {
  with_host(() => {
    publish_cleanly("one")
    Peers.client_saves("news.html", `<img src="img/one.png">`)
    Peers.client_saves("img/two.png", "the client's")
    _ = Peers.take_writes()
    (path, name) = each(
      ("/files", "list"),
      ("/files/news.html", "news.html"),
      ("/files/img/two.png", "img/two.png"),
    )
    for delayed in [
      Behavior { path, response: :stall },
      Behavior { path, response: :slow(21s) },
      Behavior { path, send_duration: 21s },
      Behavior { path, send_duration: 50s, response: :status(404), body: "There's no such file" },
      Behavior { path, delay: 8s, response: :status(503) },
    ] {
      set_peer_behavior("host", delayed)
      for command in ["plan", "publish"] {
        started = Clock.now()
        run = run_command("{command} two --moves two.moves --timeout 20s {site_options}")
        expect (run.exit_code, run.stdout) == (3, "") and 20s <= Clock.now() - started < 21s
        expect run.stderr.contains(name) and run.stderr.contains("20s")
      }
    }

    expect Peers.take_writes().is_empty()
  })
}

test "each download has ten minutes of its own, unless it's given another time" {
  with_host(() => {
    page = "The client's news. ".repeat(100)
    minutes = each(9, 11)
    for number in 0..6 {
      Peers.client_saves("{number}.html", page)
      set_peer_behavior(
        "host",
        Behavior { path: "/files/{number}.html", send_duration: 1m * minutes },
        optional: true,
      )
    }

    expect publish("one").exit_code == if minutes == 9 { 0 } else { 3 }
  })
}

test "an upload isn't held to --timeout, but a reply to it that never ends counts as none" {
  with_host(() => {
    path = "/files/img/one.png"
    set_peer_behavior("host", Behavior { path: "/files/one.css", response: :slow(50s) })
    set_peer_behavior("host", Behavior {
      path,
      response: :status(200),
      body: ".".repeat(9999),
      send_duration: 2h,
    })

    started = Clock.now()
    run = publish("one --timeout 2s")
    expect run.exit_code == 3 and run.stderr.contains("can't change img/one.png")
    expect Clock.now() - started < 10m

    set_peer_behavior("host", Behavior { path })
    expect publish("one --timeout 2s").stdout.ends_with(
      "writes\nupload img/one.png\nupload one.css\nupload about.html\nupload index.html\n"
    )
  })
}
