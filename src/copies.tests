import system { FakeDisk }

with Fs, Disk, FileInfo, FileControl = FakeDisk.new()

test "a name that would lead out of the folder is refused" {
  copies = Copies("out/seen", "site")
  path = each("../a.html", "../../a.html", "a/../../../b.html", "/a.html", "..", "", "a/")
  copies.draft(path).write_at(0, "theirs")
  expect copies.save_client(path) fails :stopped(_)
  expect copies.save_base(path, "ours") fails :stopped(_)
  copies.drop_drafts()
  expect Fs.files.keys() == []
}

test "a download that starts again replaces what had come" {
  copies = Copies("seen", "site")
  draft = copies.draft("a.html")
  draft.write_at(0, "a long first try")
  draft.clear()
  draft.write_at(0, "theirs")
  copies.save_client("a.html")
  expect io.read_text("seen/client/a.html") == "theirs"
}
