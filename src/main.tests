// Commands that are refused. The tests of whole runs are in stories/.
import server/scenarios { Peers, peer_address, read_file, run_command, set_peer, write_file }
import ./fake_host { FakeHost }
import ./stories/commands { publish, publish_cleanly, site_options, with_host, write_build }

with scenarios
with Peers = FakeHost.new()

// Runs a command on the build in site/, with no HOST_URL. So that's the complaint about a command
// that has nothing else wrong with it. There's also a folder called full/, which has to stay as it
// is.
fn expect_refused(command: Str, options: Str, complaint: Str) {
  scenarios.run(main, autostart: false, () => {
    write_build("site")
    write_file("full/notes.txt", "Mine\n")
    run = run_command("{command} site {options}")
    expect (run.exit_code, run.stdout) == (2, "") and run.stderr.contains(complaint)
    expect read_file("full/notes.txt") == "Mine\n"
  })
}

test "one client's state folder can't be used for another's host" {
  with_host(() => {
    publish_cleanly("one")
    run = run_command("HOST_URL={peer_address("other")} publish two {site_options}")
    expect run.exit_code == 2 and run.stderr.contains("belongs to another host")
  })
}

test "a mistake in the command changes nothing" {
  with_host(() => {
    run = run_command(
      each(
        "publish missing {site_options}",
        "publish one --address https://example.com --state one/state",
        "publish one --address example.com --state state",
        "publish one --state state",
        "publish one {site_options} --approve index.html",
        "publish one {site_options} --moves missing",
        "publish one {site_options} --moves two.moves",
        "HOST_URL=nonsense publish one {site_options}",
      )
    )
    expect run.exit_code == 2 and Peers.paths().is_empty()
  })
}

test "--address is required, and has to be on the web" {
  (command, options, complaint) = each(
    ("publish", "", "--address"),
    ("plan", "--address example.com", "http or https"),
    ("publish", "--address ftp://example.com/", "http or https"),
    ("plan", "--address http://www.example.com/shop/ --skip 'blog/*'", "HOST_URL"),
  )
  expect_refused(command, "{options} --state state", complaint)
}

test "a bad --state, --approve or --settle is refused before HOST_URL is looked at" {
  (command, options, complaint) = each(
    ("publish", "--state site/state", "inside the build"),
    ("plan", "--state state --approve index.html", "PATH@VERSION"),
    ("publish", "--state state --settle soon", "--settle"),
    ("plan", "", "--state"),
  )
  expect_refused(command, "--address https://example.com {options}", complaint)
}

test "a host that refuses the token stops the run" {
  with_host(() => {
    set_peer("host", :status(401))
    run = publish("one")
    expect run.exit_code == 3 and run.stderr.contains("401")
  })
}

test "--timeout has to be a length of time, and not zero" {
  (command, options, complaint) = each(
    ("publish", "--timeout 0s", "--timeout"),
    ("plan", "--timeout soon", "--timeout has to be a length of time"),
    ("plan", "--timeout 30s", "HOST_URL"),
    ("publish", "--timeout 1h30m --settle 0s", "HOST_URL"),
  )
  expect_refused(command, "{site_options} {options}", complaint)
}

test "--merge is an option of both commands" {
  expect_refused(each("publish", "plan"), "{site_options} --merge", "HOST_URL")
}

test "--copies is only for plan, and needs an empty folder outside the build" {
  (command, options, complaint) = each(
    ("publish", "--copies seen", "--copies"),
    ("plan", "--merge --copies full", "empty"),
    ("plan", "--copies full/notes.txt", "empty"),
    ("plan", "--copies site/seen", "inside the build"),
    ("plan", "--copies seen", "HOST_URL"),
  )
  expect_refused(command, "{site_options} {options}", complaint)
}

test "a pattern to skip can't be empty, or begin or end with a slash" {
  (command, options, complaint) = each(
    ("publish", "--skip '*.DS_Store' --skip 'drafts/*'", "HOST_URL"),
    ("plan", "--skip ''", "--skip"),
    ("publish", "--skip /menu.pdf", "--skip"),
    ("plan", "--skip .env --skip drafts/", "--skip"),
  )
  expect_refused(command, "{site_options} {options}", complaint)
}
