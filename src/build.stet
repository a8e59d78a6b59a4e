// The built site, in a folder on this machine.
import io
import system
import ./address { Home }
import ./document { Version, hash_of }
import ./failure { Failure }
import ./host { max_kept_mib }
import ./kinds
import ./scan

pub type Build { folder: Path, pub readonly files: Map<Text, Version> }

// Scans every file in `folder`. Their contents aren't kept.
pub fn read(folder: Path, home: Home) -> Build {
  var files = Map<Text, Version>()
  {
    for entry in io.walk(folder, below => not is_git_data(below)) {
      if entry.stat.kind is :folder or is_git_data(entry.name) { continue }
      contents = read_file(entry.name, entry.path)
      files[entry.name] = Version {
        hash: hash_of(contents),
        document: scan.scan(home, entry.name, contents),
      }
    }
  } catch io.Error(e) {
    fail Failure.bad_input("can't read the build: {e}")
  }

  // Publishing what's left of a failed build would retire the site's files.
  if not files.any((path, _) => kinds.is_page(path)) {
    fail Failure.bad_input("the build has no pages")
  }

  Build { folder, files }
}

// A file that a survey couldn't read would stop every run, once its copy in the build had changed.
fn read_file(name: Str, file: Path) -> List<u8> {
  max_bytes = if scan.can_refer(name) { max_kept_mib << 20 } else { system.no_limit }
  io.read(file, max_bytes) catch io.Error { reason: :too_large, .. } {
    fail Failure.bad_input("can't read the build: {name} is over the limit of {max_kept_mib} MiB")
  }
}

// Returns a file's contents as they were scanned. Any others might refer to files that the plan
// knows nothing of.
pub fn Build.contents(self, path: Str) -> List<u8> {
  claim if succeeds { hash_of(result) == @files.get(path)?.hash }

  file = @folder.inside(path) else panic("a file of the build is inside its folder")
  contents = io.read(file) catch e { fail Failure.stopped("can't read the build: {e}") }
  if hash_of(contents) != @files.get(path)?.hash {
    fail Failure.stopped("{path} changed in the build while it was being published")
  }

  contents
}

// A build is often a checkout, whose history mustn't be published.
fn is_git_data(path: Str) -> Bool { (path.cut_last('/').1 else path) == ".git" }
