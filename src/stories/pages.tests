// Pages that aren't plain HTML, and the pages that folders show.
import server/scenarios { CommandResult, Peers, write_file }
import ../fake_host { FakeHost }
import ./commands { expect_no_writes, publish, publish_cleanly, with_host, write_build }
import ./shop { shop }

with scenarios
with Peers = FakeHost.new()

// ## Other kinds of page

// Publishes a menu with this link to a new page in zoo/, whose image is missing.
fn expect_menu_waits(href: Str, page: Str) {
  write_build("first", [("index.htm", "Home")])
  publish_cleanly("first")
  write_build("next", [("index.htm", "<a href=\"{href}\">Zoo</a>"), (page, `<img src="z.png"/>`)])
  expect expect_no_writes("next") == CommandResult {
    exit_code: 1,
    stdout: """
      held index.htm: waits for {page}
      held {page}: needs zoo/z.png, which isn't on the host
      broken {page}: needs zoo/z.png, which isn't on the host

      """,
  }
}

test "an .xhtml page whose image is missing is held, with the menu that would mention it" {
  with_host(() => expect_menu_waits("/zoo/a.xhtml", "zoo/a.xhtml"))
}

test "a .php page waits for its fate, and its redirect follows later moves" {
  with_host(() => {
    write_build("first", [("order.php", "Old")])
    publish_cleanly("first")
    write_build("bare")
    expect expect_no_writes("bare") == CommandResult {
      stdout: "waiting order.php: it has left the build, and no move says what became of it\n",
    }

    write_build("moved", [("order/index.html", "New")])
    write_file("moved.moves", "order.php -> /order/")
    expect publish("moved --moves moved.moves") == CommandResult {
      stdout: "upload order/index.html\nredirect order.php -> order/index.html\n",
    }

    write_build("again", [("shop/index.php", "Shop")])
    write_file("again.moves", "/order/ -> /shop/")
    expect publish("again --moves again.moves") == CommandResult {
      stdout: """
        upload shop/index.php
        redirect order.php -> shop/index.php
        redirect order/index.html -> shop/index.php

        """,
    }
  })
}

// ## Folders

test "a link to a folder leads to its index.php, and keeps it" {
  with_host(() => {
    menu = ("index.html", `<a href="/contact/">Write</a>`)
    write_build("first", [menu, ("contact/index.php", "<p>Form</p>")])
    expect publish("first")
      == CommandResult { stdout: "upload contact/index.php\nupload index.html\n" }

    write_build("next", [menu])
    write_file("next.moves", "/contact/ -> gone")
    expect expect_no_writes("next --moves next.moves")
      == CommandResult { stdout: "waiting contact/index.php: index.html refers to it\n" }
  })
}

test "a folder that's said to be gone loses just the page that it showed when the run began" {
  with_host(() => {
    write_build("first", [("f/index.htm", "Shown"), ("f/index.php", "Hidden")])
    publish_cleanly("first")
    write_build("next")
    write_file("next.moves", "/f/ -> gone")
    expect publish("next --moves next.moves").stdout == """
      retire f/index.htm
      waiting f/index.php: it has left the build, and no move says what became of it

      """
  })
}

test "a menu that links to a folder waits for its index.htm" {
  with_host(() => expect_menu_waits("/zoo/", "zoo/index.htm"))
}
