// Helpers for the stories in this folder, which run the real main against a fake host. That host
// checks the rules at every write.
import server/scenarios {
  Behavior, CommandResult, Peers, checkpoint, main_host, peer_address, run_command,
  set_peer_behavior, start_command, wait, wait_for, write_file,
}
import ../fake_host { FakeHost }
import ../main

with scenarios
with Peers = FakeHost.new()

// Each release is in a folder of its own.
pub const releases: List<(Text, Text)> = [
  ("one/index.html", `<link rel=stylesheet href="one.css"><a href="about.html">`),
  ("one/about.html", `<link rel=stylesheet href="one.css"><a href="./">`),
  ("one/one.css", `body { background: url("img/one.png") }`),
  ("one/img/one.png", "one"),
  ("two/index.html", `<link rel=stylesheet href="two.css"><a href="team/">`),
  ("two/team/index.html", `<link rel=stylesheet href="../two.css"><a href="../">`),
  ("two/two.css", `body { background: url("img/two.png") }`),
  ("two/img/two.png", "two"),
  ("two.moves", "about.html -> team/"),
  ("three/index.html", `<link rel=stylesheet href="two.css"><a href="people.html">`),
  ("three/people.html", `<link rel=stylesheet href="two.css"><a href="./">`),
  ("three/two.css", "body \{}"),
  ("three.moves", "team/ -> people.html"),
]

pub fn with_host(story: fn()) {
  variables: [Str] = ["HOST_URL={peer_address("host")}", "HOST_TOKEN=placeholder-token"]
  scenarios.run(main.main, autostart: false, settings: variables, () => {
    for (path, contents) in releases { write_file(path, contents) }
    story()
  })
}

pub const site_options = "--address https://example.com --state state"

pub fn publish(arguments: Str) -> CommandResult {
  run_command("publish {arguments} {site_options}")
}

pub fn preview(arguments: Str) -> CommandResult { run_command("plan {arguments} {site_options}") }

pub fn publish_cleanly(arguments: Str) {
  run = publish(arguments)
  expect (run.exit_code, run.stderr) == (0, "")
}

pub fn expect_no_writes(arguments: Str, command: Str = "publish") -> CommandResult {
  _ = Peers.take_writes()
  run = run_command("{command} {arguments} {site_options}")
  expect Peers.take_writes() == []
  run
}

pub fn expect_conflict(run: CommandResult, path: Str, reason: Str) {
  expect run.exit_code == 1
    and run.stdout.contains("conflict {path}: {reason}; to override, --approve {path}@")
  expect not run.stdout.contains("kept {path}")
}

// Writes a build, which has a plain index.html unless it's given a front page.
pub fn write_build(folder: Str, files: [(Str, Str)] = []) {
  if not files.any(file => file.0.starts_with("index.")) {
    write_file("{folder}/index.html", "Home")
  }

  for (path, contents) in files { write_file("{folder}/{path}", contents) }
}

// Has the host store a run's version of a file, and kills the run before the host answers.
pub fn kill_during_write_of(path: Str, arguments: Str) {
  earlier = Peers.contents(path)
  since = checkpoint()
  set_peer_behavior("host", Behavior { path: "/files/{path}", response: :slow(5s) })
  process = start_command("publish {arguments} {site_options}")
  wait_for(30s, () => not since.outgoing_calls("PUT /files/{path}").is_empty())
  process.signal(:kill)
  _ = process.wait_for_exit(1s)
  wait(5s)
  expect Peers.contents(path) != earlier and not process.stdout().contains(" {path}")
  set_peer_behavior("host", Behavior { path: "/files/{path}" })
}

// Returns the option that the report suggests for its first conflict.
pub fn approval_in(run: CommandResult) -> Text {
  rest = run.stdout.cut_text("to override, ").1 else panic("there's a conflict")
  rest.cut('\n').0
}

// Expects the host to have each file of this release.
pub fn expect_live(release: Str) {
  for (path, contents) in releases {
    if path.strip_prefix("{release}/") is some(file) { expect Peers.contents(file) == contents }
  }
}

// Returns the files on the host that aren't in this release, aren't redirects and aren't reported.
pub fn forgotten_files(release: Str, run: CommandResult) -> List<Text> {
  Peers.paths().filter(path => {
    not releases.any(((built, _)) => built == "{release}/{path}")
      and Peers.redirect(path) is none
      and not run.stdout.contains("waiting {path}:")
  })
}

pub fn client_edits(path: Str, from: Str, to: Str) {
  page = Peers.contents(path) else panic("it's on the host")
  expect page.contains(from)
  Peers.client_saves(path, page.replace(from, to))
  Peers.allow_merge(path, to)
}

pub fn saved_copies() -> List<Text> {
  var paths = List<Text>()
  main_host().edit_disk(disk => paths = disk.files.keys())
  paths.filter_map(path => copy try path.cut_text("seen/").1).sorted()
}
