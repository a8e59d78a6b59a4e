// The build's versions that merges start from. The ledger says which hash is each file's base, and
// the contents are in the state folder's bases/, under that hash.
import file_trees
import io
import ./build { Build }
import ./document { hash_of }
import ./failure { Failure }
import ./merge

pub type Bases {
  folder: Path,
  // The build's files that may become bases, by their hashes.
  in_build: Map<Text, Text>,
}

pub fn Bases.new(state_folder: Path, build: Build) -> Bases {
  var in_build = Map<Text, Text>()
  for path, version in build.files {
    if merge.is_mergeable(path) { in_build[version.hash] = path }
  }

  Bases { folder: "{state_folder}/bases", in_build }
}

// Returns the contents that have this hash, if they're known. An older state folder has none saved,
// but the build may still have them.
pub fn Bases.read(self, hash: Str, build: Build) -> List<u8>? {
  claim if succeeds and result is some(contents) { hash_of(contents) == hash }

  if @saved(hash) is some(contents) { return contents }
  contents = build.contents(try @in_build.get(hash))
  if hash_of(contents) != hash { panic("the bases are for this build") }
  contents
}

fn Bases.saved(self, hash: Str) -> List<u8>? {
  contents = io.read("{@folder}/{hash}") catch e {
    if e.reason is :missing { return none }
    fail Failure.stopped("can't read a base: {e}")
  }

  // A power cut can leave part of one.
  if hash_of(contents) == hash { contents } else { none }
}

// Call this before any write, since a run can be killed at any point. It also drops what stopped
// runs have left, apart from the bases that are `in_use`.
pub fn Bases.save_build(self, build: Build, in_use: Set<Text>) {
  {
    io.make_folders(@folder)
    @keep_only(in_use.union(Set.of(@in_build.keys())))

    var added = List<Path>()
    for hash, path in @in_build {
      if @saved(hash) is not none { continue }
      io.save("{@folder}/{hash}", build.contents(path), durable: false)
      added.push("{@folder}/{hash}")
    }

    if not added.is_empty() { io.sync_all(added + [copy @folder]) }
  } catch io.Error(e) {
    fail Failure.stopped("can't save a base: {e}")
  }
}

pub fn Bases.keep_only(self, hashes: Set<Text>) {
  {
    for name in io.list_names(@folder) {
      is_ours = is_hash(name) or file_trees.is_unfinished(name)
      if is_ours and not hashes.has(name) { io.remove("{@folder}/{name}", durable: false) }
    }
  } catch e {
    fail Failure.stopped("can't drop an old base: {e}")
  }
}

fn is_hash(name: Str) -> Bool {
  name.size == 64 and name.bytes.all(byte => byte is '0'..='9' | 'a'..='f')
}
