// The client's changes, and approving their loss.
import shlex
import server/scenarios { CommandResult, Peers, write_file }
import ../fake_host { FakeHost }
import ../samples { redirect_to }
import ./commands { approval_in, publish, publish_cleanly, with_host }

with scenarios
with Peers = FakeHost.new()

test "the client's edit is kept until that very version is approved" {
  with_host(() => {
    publish_cleanly("one")
    Peers.client_saves("index.html", "Closed on Monday")
    first = publish("one")
    expect first.exit_code == 1
    expect first.stdout.starts_with("conflict index.html: the client edited it; to override, ")

    Peers.client_saves("index.html", "Closed on Tuesday")
    second = publish("one {approval_in(first)}")
    expect second.exit_code == 1 and Peers.contents("index.html") == "Closed on Tuesday"

    Peers.approve_losing("index.html")
    expect publish("one {approval_in(second)}") == CommandResult { stdout: "upload index.html\n" }
  })
}

test "an approval is good for one write, so a second deletion in the same run is kept" {
  with_host(() => {
    publish_cleanly("one")
    Peers.client_deletes("about.html")
    Peers.client_deletes_during_run("about.html", :after_write_of("about.html"))
    run = publish("one --approve about.html@deleted")
    expect run.stdout.starts_with("upload about.html\nconflict about.html: the client deleted it;")
    expect Peers.contents("about.html") is none
  })
}

test "an approval is used up by a write that wasn't confirmed, once that's seen to have landed" {
  with_host(() => {
    publish_cleanly("one")
    Peers.client_deletes("about.html")
    write_file("one/index.html", `New <a href="about.html">`)
    Peers.botch_next_reply()
    Peers.client_deletes_during_run("about.html", :after_write_of("index.html"))
    run = publish("one --approve about.html@deleted")
    expect run.stdout.starts_with("upload index.html\nconflict about.html: the client deleted it;")
    expect Peers.contents("about.html") is none
  })
}

test "on a host that already has a site, only the files that differ are conflicts" {
  with_host(() => {
    Peers.client_saves("img/one.png", "one")
    Peers.client_saves("about.html", "By another agency")
    run = publish("one")
    expect run.stdout.starts_with(
      "upload one.css\nupload index.html\nconflict about.html: the client added it;"
    )
  })
}

test "a host that's restored from a backup has no conflicts, and its old files are retired" {
  with_host(() => {
    publish_cleanly("one")
    Peers.renew_etags()
    publish_cleanly("two --moves two.moves")
    expect Peers.contents("img/one.png") is none
  })
}

test "an image that the client puts back as soon as it's retired is theirs" {
  with_host(() => {
    Peers.add_quirk(:etags_follow_contents)
    publish_cleanly("one")
    Peers.client_saves_during_run("img/one.png", "one", :after_write_of("img/one.png"))
    publish_cleanly("two --moves two.moves")
    expect Peers.contents("img/one.png") == "one"
  })
}

test "a redirect that the client added follows its page once that's approved" {
  with_host(() => {
    publish_cleanly("one")
    Peers.client_saves("staff.html", redirect_to("about.html"))
    run = publish("two --moves two.moves")
    Peers.approve_losing("staff.html")
    publish_cleanly("two --moves two.moves {approval_in(run)}")
    expect Peers.redirect("staff.html") == "team/index.html"
  })
}

test "a name that the client chose can't send commands to the terminal" {
  with_host(() => {
    Peers.client_saves("news.html", `<a href="%1B[2Jsale.html">`)
    run = publish("one")
    expect run.stdout.contains("[2Jsale.html") and not run.stdout.contains("\u{1b}")
  })
}

test "the report's approval can be pasted into a shell, whatever the client has called the file" {
  with_host(() => {
    name = each("our team.html", "Ann's.html", "$(date) #1.html", "--a.html")
    publish_cleanly("one")
    Peers.client_saves(name, redirect_to("about.html"))
    approval = approval_in(publish("two --moves two.moves"))
    words = shlex.split(approval) else []
    expect words.join("=").cut('@').0 == "--approve={name}"

    Peers.approve_losing(name)
    publish_cleanly("two --moves two.moves {approval}")
  })
}
