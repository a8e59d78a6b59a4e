// Moves, renames and the redirects that they leave.
import server/scenarios { CommandResult, Peers, wait, write_file }
import ../fake_host { FakeHost }
import ../samples { redirect_to }
import ./commands {
  expect_no_writes, kill_during_write_of, preview, publish, publish_cleanly, with_host, write_build,
}

with scenarios
with Peers = FakeHost.new()

test "an address lives on through later releases that don't mention it" {
  with_host(() => {
    publish_cleanly("one")
    expect publish("two --moves two.moves").stdout
      .contains("redirect about.html -> team/index.html\n")
    publish_cleanly("three --moves three.moves")
    publish_cleanly("three")
    expect Peers.redirect("about.html") == "people.html"
    expect Peers.redirect("team/index.html") == "people.html"
  })
}

test "the client's redirect to a folder's name never takes two hops" {
  with_host(() => {
    publish_cleanly("two")
    Peers.client_saves("staff.html", redirect_to("/team"))
    run = publish("three --moves three.moves")
    expect run.stdout.contains("held team/index.html: staff.html redirects to it\n")
    expect Peers.redirect("team/index.html") is none
  })
}

// about.html redirects to team.html, which still links to it. Then the first is gone, and the
// second moves.
fn stage_gone_redirect(front_page: Str = "Home") {
  team = ("team.html", `<a href="about.html">About</a>`)
  write_build("first", [("index.html", front_page), ("about.html", "About"), team])
  publish_cleanly("first")
  write_build("next", [("index.html", front_page), team])
  write_file("next.moves", "about.html -> team.html")
  publish_cleanly("next --moves next.moves")
  write_build("last", [("index.html", front_page), ("people.html", "People")])
  write_file("last.moves", "about.html -> gone\nteam.html -> people.html")
}

fn move_past_gone_redirect(front_page: Str) -> CommandResult {
  stage_gone_redirect(front_page)
  expect preview("last --moves last.moves").exit_code == 0
  publish("last --moves last.moves")
}

const both_redirects = """
  upload people.html
  redirect about.html -> people.html
  redirect team.html -> people.html
  """

test "one run moves a page, and retires a redirect to it that only the old page linked to" {
  with_host(() => {
    expect move_past_gone_redirect("Home")
      == CommandResult { stdout: "{both_redirects}\nretire about.html\n" }
  })
}

test "a redirect that's gone but has to wait follows its page's move meanwhile" {
  with_host(() => {
    waiting = "waiting about.html: index.html refers to it\n"
    expect move_past_gone_redirect(`<a href="about.html">About</a>`)
      == CommandResult { stdout: "{both_redirects}\n{waiting}" }
    expect expect_no_writes("last --moves last.moves") == CommandResult { stdout: waiting }
  })
}

test "a run that's killed as a gone redirect follows its page is finished by the next" {
  with_host(() => {
    stage_gone_redirect()
    arguments = "last --moves last.moves --settle 1ms"
    kill_during_write_of("about.html", arguments)
    expect publish(arguments) == CommandResult {
      stdout: """
        wait 1ms for the host to finish an earlier run's writes
        redirect team.html -> people.html
        retire about.html

        """,
    }
  })
}

test "a gone redirect that's skipped doesn't follow its page, so the page can't move" {
  with_host(() => {
    stage_gone_redirect()
    expect publish("last --moves last.moves --skip about.html") == CommandResult {
      exit_code: 1,
      stdout: "upload people.html\nheld team.html: about.html redirects to it\n",
    }

    expect Peers.redirect("about.html") == "team.html"
    expect Peers.contents("team.html") == `<a href="about.html">About</a>`
  })
}

// Renames nav.html, with no move, once the client has added this file.
fn rename_menu(user: Str, contents: Str) -> CommandResult {
  write_build("first", [("nav.html", "<nav>Menu</nav>")])
  publish_cleanly("first")
  Peers.client_saves(user, contents)
  write_build("next", [("parts/nav.html", "<nav>Menu</nav>")])
  publish("next")
}

test "a renamed file that the client's code includes waits for a move" {
  with_host(() => {
    (user, contents) =
      each(("offers.php", `<?php include "nav.html"; ?>Offers`), ("o.js", `fetch("nav.html")`))
    expect rename_menu(user, contents) == CommandResult {
      stdout: """
        upload parts/nav.html
        waiting nav.html: it has left the build, and no move says what became of it

        """,
    }

    write_file("next.moves", "nav.html -> parts/nav.html")
    expect publish("next --moves next.moves")
      == CommandResult { stdout: "redirect nav.html -> parts/nav.html\n" }
  })
}

test "a renamed page that the client only links to needs no move" {
  with_host(() => {
    expect rename_menu("o.html", `<a href="nav.html">Menu</a>`)
      == CommandResult { stdout: "upload parts/nav.html\nredirect nav.html -> parts/nav.html\n" }
  })
}
