import system { FakeDisk }
import ./samples { home }

fn sample_disk() -> FakeDisk {
  var disk = FakeDisk.new()
  disk.files["site/index.html"] = concat([`<img src="img/a.png">`])
  for path in ["site/img/a.png", "site/.htaccess", "site/.git/config"] { disk.files[path] = [] }
  disk.files["site/theme/.git/config"] = []
  disk
}

with Fs, Disk, FileInfo, FileControl = sample_disk()

test "every file is scanned, apart from git's" {
  build = read("site", home())
  expect build.files.keys() == [".htaccess", "img/a.png", "index.html"]
  expect build.files["index.html"].document.needs.keys() == ["img/a.png"]
}

test "a build that's missing, or has no pages, is refused" {
  expect read("elsewhere", home()) fails :bad_input(_)
  expect read("site/img", home()) fails :bad_input("the build has no pages")
}

test "a file that has changed since it was scanned isn't handed out" {
  build = read("site", home())
  expect build.contents("index.html") == `<img src="img/a.png">`.bytes
  io.save("site/index.html", `<img src="img/b.png">`)
  expect build.contents("index.html") fails :stopped(_)
}
