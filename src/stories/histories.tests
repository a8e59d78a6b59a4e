// Random histories of releases, stops and edits.
import random
import server/scenarios { CommandResult, Peers, write_file }
import ../fake_host { FakeHost }
import ../random_sites { Release, images, pages, pick, random_page, random_release, styles }
import ../samples { redirect_to }
import ./commands {
  approval_in, expect_no_writes, preview, publish, publish_cleanly, with_host, write_build,
}
import ./shop { kept }

with scenarios
with Peers = FakeHost.new()

// Writes a release to the disk, and returns the arguments that name it.
fn stage(release: Release, folder: Str) -> Text {
  for path, contents in release.files { write_file("{folder}/{path}", contents) }
  write_file("{folder}.moves", release.moves_file())
  "{folder} --moves {folder}.moves"
}

// Returns options that approve every conflict in a report.
fn approve_all(run: CommandResult) -> Text {
  approvals = run.stdout.lines().filter_map(line => line.cut_text("--approve ").1)
  for approval in approvals { Peers.approve_losing(approval.cut('@').0) }
  approvals.map(approval => " --approve {approval}").join("")
}

// Returns the path of the file that the client deleted, if that's what they did.
fn client_meddles(edit rng: random.Rng) -> Text? {
  page = pick(edit rng, pages)
  match rng.below(8) {
    0 => Peers.client_saves(page, random_page(edit rng, styles, images))
    1 => Peers.client_saves(page, redirect_to("/{pick(edit rng, pages)}"))
    2 => Peers.client_saves(pick(edit rng, images), "the client's picture")
    3 => {
      deleted = if rng.below(2) == 0 { page } else { pick(edit rng, images) }
      Peers.client_deletes(deleted)
      return deleted
    }
    else => {}
  }

  none
}

// Whether a release says that a page is gone, or that it leads to one that is.
fn is_gone(page: Str, release: Release, redirects: Map<Text, Text>) -> Bool {
  var at = Text(page)
  for _ in pages {
    if release.files.has(at) { return false }
    at = release.moves.get(at) else redirects.get(at) else return false
    if at == "gone" { return true }
  }

  false
}

// Publishes a release, perhaps only in part, and checks what the fake can't see in a single write.
fn publish_checked(release: Release, arguments: Str, skipped: [Str]) {
  had = Peers.paths()
  redirects = Map.of_pairs(had.filter_map(path => (copy path, try Peers.redirect(path))))
  _ = Peers.take_writes()
  run = publish(arguments)
  expect run.exit_code is 0 | 1 or run.stderr.contains("403")

  writes = Peers.take_writes()
  for path in skipped {
    expect not writes.has("PUT {path}") and not writes.has("DELETE {path}")
    expect not ["waiting", "conflict", "held"].any(word => run.stdout.contains("{word} {path}:"))
  }

  lost = had.filter(path => Peers.contents(path) is none)
  expect lost.all(path => not pages.has(path) or is_gone(path, release, redirects))
  if run.exit_code == 3 { return }

  expect not Peers.linked().any(path => lost.has(path))
  for path, contents in release.files {
    expect run.stdout.contains("skipped {path}\n") == skipped.has(path)
    if skipped.has(path) { continue }
    is_reported = run.stdout.contains("held {path}:") or run.stdout.contains("conflict {path}:")
    expect (Peers.contents(path) == contents) != is_reported
  }

  expect expect_no_writes(arguments).exit_code == run.exit_code
}

test "the rules hold through any releases, stops and edits, and a sound release mends all" (
  seed: u64,
  etags_follow_contents: Bool,
  no_etag_on_write: Bool,
  botches_replies: Bool,
) {
  set_time_limit(120s)
  check_history(seed, etags_follow_contents, no_etag_on_write, botches_replies, skips_files: false)
}

test "the rules hold through any history in which releases skip files, and those are never touched" (
  seed: u64,
  etags_follow_contents: Bool,
  no_etag_on_write: Bool,
  botches_replies: Bool,
) {
  set_time_limit(120s)
  check_history(seed, etags_follow_contents, no_etag_on_write, botches_replies, skips_files: true)
}

fn check_history(
  seed: u64,
  etags_follow_contents: Bool,
  no_etag_on_write: Bool,
  botches_replies: Bool,
  skips_files: Bool,
) {
  with_host(() => {
    if etags_follow_contents { Peers.add_quirk(:etags_follow_contents) }
    if no_etag_on_write { Peers.add_quirk(:no_etag_on_write) }

    var rng = random.new(seed), deleted = List<Text>()
    for number in 0..6 {
      release = random_release(edit rng, is_sound: false)
      var arguments = stage(release, "release{number}")
      if client_meddles(edit rng) is some(path) { deleted.push(path) }
      if rng.below(3) == 0 { arguments += approve_all(preview(arguments)) }
      skipped = (pages + styles + images).filter(_ => skips_files and rng.below(5) == 0)
      for path in skipped { arguments += " --skip {path}" }

      Peers.expect_new_pages(release.files.keys().filter(path => not deleted.has(path)))
      Peers.refuse_writes_after(if rng.below(3) == 0 { rng.below(8) } else { none })
      if botches_replies { Peers.botch_next_reply() }
      publish_checked(release, arguments, skipped)
    }

    release = random_release(edit rng, is_sound: true)
    arguments = stage(release, "last")
    Peers.expect_new_pages(release.files.keys())
    Peers.refuse_writes_after(none)

    // Overriding the client's page can free an image that they edited, which needs approval too.
    first = publish(arguments + approve_all(preview(arguments)))
    publish_cleanly(arguments + approve_all(first))
    for path, contents in release.files { expect Peers.contents(path) == contents }
    for from, to in release.moves { expect Peers.redirect(from) == to }
    for path in Peers.paths() {
      expect release.files.has(path)
        or release.moves.has(path)
        or Peers.contents(path) == "the client's picture"
    }
  })
}

// A page has three fields, with a piece between them that never changes. Each shows an image.
fn page_of(fields: [Text]) -> Text {
  List.filled_by(3, at => "<hr id={at}><img id={at} src=\"{fields[at]}\">").join("")
}

// A model of merging, field by field. Returns none for a clash.
fn merge_fields(base: [Text], client: [Text], build: [Text]) -> List<Text>? {
  var merged = List<Text>()
  for at, was in base {
    if client[at] != was and build[at] != was and client[at] != build[at] { return none }
    merged.push(if client[at] != was { client[at] } else { build[at] })
  }

  merged
}

test "through any releases, edits, stops and approvals, the live page is what the model says" (
  seed: u64,
  etags_follow_contents: Bool,
  no_etag_on_write: Bool,
) {
  set_time_limit(120s)
  with_host(() => {
    if etags_follow_contents { Peers.add_quirk(:etags_follow_contents) }
    if no_etag_on_write { Peers.add_quirk(:no_etag_on_write) }

    var rng = random.new(seed), build: List<Text> = ["g.png", "g.png", "h.png"]
    var base = copy build, live = copy build
    for number in 0..8 {
      if number > 0 {
        if rng.below(3) > 0 { build[rng.below(3)] = pick(edit rng, images) }
        if rng.below(2) == 0 {
          live[rng.below(3)] =
            pick(edit rng, images.filter(image => Peers.contents(image) is not none))
        }

        if Peers.contents("index.html") != page_of(live) {
          Peers.client_saves("index.html", page_of(live))
        }
      }

      folder = "release{number}"
      page = page_of(build)
      write_build(folder, build.map(image => (image[..], "picture")) + [("index.html", page)])

      is_merging = rng.below(4) > 0
      var arguments = if is_merging { "{folder} --merge" } else { copy folder }
      var outcome = merge_fields(base, live, build)
      if not is_merging and live != base and live != build { outcome = none }
      if outcome is none and rng.below(2) == 0 {
        arguments += " {approval_in(preview(arguments))}"
        outcome = build
      }

      // Here it's the model that says whether an edit was lost, and not the fake.
      if outcome is not none { Peers.approve_losing("index.html") }
      if number > 0 and rng.below(3) == 0 {
        _ = Peers.take_writes()
        Peers.refuse_writes_after(rng.below(2))
        stopped = publish(arguments)
        Peers.refuse_writes_after(none)
        expect stopped.exit_code is 0 | 1 or stopped.stderr.contains("403")
      }

      if rng.below(3) == 0 { Peers.botch_next_reply() }
      run = publish(arguments)
      if outcome is some(fields) { (base, live) = (build, fields) }
      expect Peers.contents("index.html") == page_of(live)
      expect run.exit_code == if outcome is none { 1 } else { 0 }
      expect run.stdout.contains(kept) == (outcome is not none and live != build)
      expect Peers.paths() == Set.of(live + build + ["index.html"]).keys().sorted()
    }
  })
}
