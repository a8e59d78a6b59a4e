import system { FakeDisk }

with Fs, Disk, FileInfo, FileControl = FakeDisk.new()

fn version(hash: Str, number: Int) -> Published { Published { hash, etag: ETag("\"{number}\"") } }

fn host_with_page(number: Int) -> Map<Text, ETag> {
  Map.of_pairs([("a.html", ETag("\"{number}\""))])
}

fn with_one_page() -> Ledger {
  var ledger = Ledger { host: "https://host.example" }
  ledger.record("a.html", version("first", 1))
  ledger
}

test "a ledger reads back, but only for its own host" {
  expect load(".", "https://host.example").published.is_empty()
  with_one_page().save(".")
  expect load(".", "https://host.example") == with_one_page()
  expect load(".", "https://other.example") fails :bad_input(_)
}

test "a ledger from when every record had an ETag still reads" {
  io.save(
    "ledger.json",
    `{"host": "https://host.example", "published": {"a.html": {"hash": "first", "etag": "\"1\""}}}`,
  )
  expect load(".", "https://host.example") == with_one_page()
}

test "records that were saved one at a time read back, apart from one that a crash cut off" {
  var ledger = with_one_page()
  ledger.save(".")
  ledger.record("b.html", Published {
    hash: "new",
    etag: if each(true, false) { ETag(`"2"`) } else { none },
  })

  ledger.save_record("b.html", ".")
  ledger.forget("a.html")
  ledger.save_record("a.html", ".")
  io.save("journal.jsonl", io.read_text("journal.jsonl") + each("", `{"number":3,"path":"b.html"`))
  expect load(".", "https://host.example") == ledger
}

test "a journal that a crash left behind doesn't undo what was saved after it" {
  var ledger = with_one_page()
  ledger.save_record("a.html", ".")
  journal = io.read("journal.jsonl")
  ledger.record("a.html", version("second", 2))
  ledger.save(".")
  expect not io.exists("journal.jsonl")

  io.save("journal.jsonl", journal)
  expect load(".", "https://host.example") == ledger
}

test "a damaged ledger isn't taken for an empty one" {
  io.save("ledger.json", each("", "\{}", `{"host": "https://host.example", "publ`))
  expect load(".", "https://host.example") fails :bad_input(_)
}

test "a ledger whose count of entries can't go on is damaged" {
  io.save("ledger.json", `{"host": "https://host.example", "last_entry": 9223372036854775807}`)
  io.save("journal.jsonl", `{"number": 1, "path": "a.html"}`)
  expect load(".", "https://host.example") fails :bad_input(_)
}

test "contents that were published or built are the publisher's, under any ETag" {
  var ledger = with_one_page()
  ledger.observe("a.html", version(each("first", "second"), 2), built_hash: "second")
  expect ledger.etag("a.html") == `"2"`
}

test "any other contents are the client's" {
  var ledger = with_one_page()
  ledger.observe(each("a.html", "b.html"), version("edited", 2), built_hash: "second")
  expect ledger == with_one_page()
}

test "an intended write is the publisher's, until a survey that no write can follow" {
  var ledger = with_one_page()
  ledger.intend("a.html", :put("second"))
  ledger.has_write_in_doubt = each(true, false)
  ledger.finish_survey(host_with_page(1))
  ledger.observe("a.html", version("second", 2), built_hash: "third")
  expect (ledger.etag("a.html") == `"2"`) == ledger.has_write_in_doubt
}

test "old contents that came back after an intended write are the client's" {
  var ledger = with_one_page()
  ledger.intend("a.html", :put("second"))
  for _ in 0..2 {
    ledger.observe("a.html", version("first", 3), built_hash: "second")
    ledger.finish_survey(host_with_page(3))
    expect ledger.etag("a.html") == `"1"`
  }
}

test "a missing file is forgotten only if the publisher meant to delete it" {
  var ledger = with_one_page()
  ledger.finish_survey(Map())
  expect ledger.etag("a.html") == `"1"`

  ledger.intend("a.html", :delete)
  ledger.finish_survey(Map())
  expect ledger.etag("a.html") is none
}

// The client's edit has the ETag "2", and a merge with the second release has been sent over it.
fn with_unconfirmed_merge() -> Ledger {
  var ledger = with_one_page()
  ledger.intend("a.html", :put("second"))
  ledger.note_attempt("a.html", Attempt { base: "second", replaces: ETag(`"2"`), merged: "merged" })
  ledger
}

fn Ledger.find(edit self, hash: Str, number: Int) -> List<Text> {
  etag = ETag("\"{number}\"")
  @observe("a.html", version(hash, number), built_hash: "third")
  @settle_attempts("a.html", hash, etag)
  @finish_survey(host_with_page(number))
  @possible_bases("a.html", etag).keys()
}

test "an unconfirmed merge that's found on the host moves the base, and stays the client's" {
  var ledger = with_unconfirmed_merge()
  expect ledger.find("merged", 3) == ["second"] and ledger.etag("a.html") is none
  expect ledger.find("edited again", 4) == ["second"] and ledger.etag("a.html") is none
  expect ledger.bases_in_use().keys() == ["second"]
}

test "a write is known not to have landed once it can't, and the file is as it was" {
  var ledger = with_unconfirmed_merge()
  ledger.has_write_in_doubt = each(true, false)
  expect ledger.find("edited", 2) == ["first"]
  expect ledger.find("edited again", 4).has("second") == ledger.has_write_in_doubt
}

test "an edit after an unconfirmed write may start from either base, unless the write was refused" {
  var ledger = with_unconfirmed_merge()
  ledger.save(".")
  ledger = load(".", "https://host.example")
  expect ledger.find("edited again", 4) == ["first", "second"]
  ledger.withdraw_attempt("a.html")
  expect ledger.find("edited again", 4) == ["first"]
}

test "an earlier base that comes back is the client's, even with its old ETag" {
  var ledger = with_unconfirmed_merge()
  if each(true, false) { ledger.rebase("a.html", "second") }
  for _ in 0..2 {
    _ = ledger.find("first", 1)
    expect ledger.etag("a.html") is none
  }
}
