// A shop's front page, which the client edits and a release changes.
import server/scenarios { CommandResult, Peers }
import ../fake_host { FakeHost }
import ./commands { client_edits, expect_no_writes, preview, publish, publish_cleanly, write_build }

with scenarios
with Peers = FakeHost.new()

pub const kept = "kept index.html: it has the client's edits\n"

pub fn shop(style: Str, title: Str, hours: Str) -> Text {
  "<link rel=\"stylesheet\" href=\"{style}\"><h1>{title}</h1><p>Open {hours}</p>"
}

pub fn write_shop(folder: Str, style: Str) {
  write_build(folder, [("index.html", shop(style, "Shop", "9-5")), (style, `p{}`)])
}

// The client changes the hours, and the release in next/ renames the stylesheet.
pub fn open_shop() {
  write_shop("first", "a.css")
  publish_cleanly("first")
  client_edits("index.html", "9-5", "9-6")
  write_shop("next", "b.css")
}

pub fn merge_shop() {
  open_shop()
  expect expect_no_writes("first --merge") == CommandResult { stdout: kept }
  expect preview("next --merge") == CommandResult {
    stdout: "would upload b.css\nwould merge index.html\nwould retire a.css\n{kept}",
  }

  expect publish("next --merge")
    == CommandResult { stdout: "upload b.css\nmerge index.html\nretire a.css\n{kept}" }
  expect Peers.contents("index.html") == shop("b.css", "Shop", "9-6")
}
