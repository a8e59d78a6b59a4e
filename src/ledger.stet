// What the publisher remembers between runs, which is how it tells its own files from the client's.
import io
import json { Json }
import ./failure { Failure }
import ./permit { ETag }

// The version of a file that the publisher left on the host.
pub data Published { hash: Text, etag: ETag }

pub type Ledger { host: Text, published: Map<Text, Published> = Map() }

Ledger is Json { is_saved = true }

pub fn Ledger.new(host: Str) -> Ledger { Ledger { host } }

// Returns the ledger in `folder`, or a new one before the first run. `host` is the host's URL.
pub fn load(folder: Path, host: Str) -> Ledger {
  saved = io.read("{folder}/ledger.json") catch e {
    if e.reason is :missing { return Ledger(host) }
    fail Failure.stopped("can't read the ledger: {e}")
  }

  ledger = json.decode_saved<Ledger>(saved) catch e {
    fail Failure.bad_input("the ledger is damaged: {e}")
  }

  // An agency has many clients, and one's site mustn't be published over another's.
  if ledger.host != host {
    fail Failure.bad_input("the state folder belongs to another host, {ledger.host}")
  }

  ledger
}

pub fn Ledger.save(self, folder: Path) {
  io.save("{folder}/ledger.json", json.pretty(json.encode(self))) catch e {
    fail Failure.stopped("can't save the ledger: {e}")
  }
}

pub fn Ledger.etag(self, path: Str) -> ETag? { @published.get(path)?.etag }

// Returns the hash of the version that has this ETag, if it's the one that was published.
pub fn Ledger.hash_at(self, path: Str, etag: ETag) -> Text? {
  if @etag(path) == etag { @published[path].hash } else { none }
}

pub fn Ledger.record(edit self, path: Str, take version: Published) { @published[path] = version }

// Takes in a version that was found on the host. `built_hash` is that of the build's file, if any.
pub fn Ledger.observe(edit self, path: Str, take found: Published, built_hash: Text?) {
  // A host gives new ETags to files that are restored from a backup or moved to another server.
  is_unchanged = found.hash == @published.get(path)?.hash

  // Whoever put the build's own contents there, nothing of the client's is left to lose.
  if is_unchanged or found.hash == built_hash { @record(path, found) }
}
