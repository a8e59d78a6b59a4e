import system { FakeDisk }
import ./samples { home }

with Fs, Disk, FileInfo, FileControl = FakeDisk.new()

fn build_with(page: Str) -> Build {
  io.make_folders("site")
  io.save("site/index.html", page)
  io.save("site/a.png", "picture")
  build.read("site", home())
}

fn save_release(page: Str, in_use: [Str] = []) {
  built = build_with(page)
  Bases("state", built).save_build(built, Set.of(in_use.map(contents => hash_of(contents))))
}

// Looks for a base during a later release.
fn is_known(contents: Str) -> Bool {
  built = build_with("later")
  Bases("state", built).read(hash_of(contents), built) == contents.bytes
}

test "a page's base lasts while it's in use, and an image has none" {
  save_release("one")
  save_release("two", in_use: ["one"])
  expect is_known("one") and is_known("two") and not is_known("picture")

  save_release("three", in_use: ["two"])
  expect not is_known("one") and is_known("two") and is_known("three")
}

test "with nothing saved, the build's own file is the only base" {
  expect is_known("later") and not is_known("one")
}

test "a damaged base is none, until a build has it again" {
  save_release("one")
  io.save("state/bases/{hash_of("one")}", each("", "on", "two"))
  built = build_with("later")
  expect Bases("state", built).read(hash_of("one"), built) is none

  save_release("one")
  expect is_known("one")
}

test "a base that was saved outlasts a power cut" {
  save_release("one")
  Disk.restart(each(0..10))
  expect is_known("one")
}

test "someone else's file among the bases is left alone" {
  io.make_folders("state/bases")
  io.save("state/bases/notes.txt", "Mine")
  save_release("one")
  expect io.exists("state/bases/notes.txt")
}
