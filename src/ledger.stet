// What the publisher remembers between runs, which is how it tells its own files from the client's.
import io
import json { Json }
import ./etag { ETag }
import ./failure { Failure }

// The version of a file that the publisher left on the host. If the host confirmed it and gave no
// ETag, it has none until a survey finds these contents. Nor has a version of the build that only
// reached the host in a merge. Either way, `hash` is the file's base.
pub data Published { hash: Text, etag: ETag?, attempts: List<Attempt> = [] }

// A later write that may have landed, though it wasn't confirmed. If the client then edits the
// file, there's no telling whether they started from this write or from the version before it.
pub data Attempt {
  base: Text,
  replaces: ETag?,
  merged: Text? = none,  // the hash of what was sent, if it was a merge
}

// A write that's about to be sent, so that the next run knows it for the publisher's own.
pub type Intent = put(hash: Text) | delete

pub type Ledger {
  host: Text,
  pub readonly published: Map<Text, Published> = Map(),
  intents: Map<Text, Intent> = Map(),
  // Whether a write was sent, or may have been, that the host could still carry out.
  pub has_write_in_doubt: Bool = false,
  // The number of the last entry of the journal that's included here.
  last_entry: Int = 0,
}
  claim every method except [
    record,
    forget,
    observe,
    finish_survey,
    replay,
    rebase,
    note_attempt,
    withdraw_attempt,
    settle_attempts,
  ] { identical(@published, old @published) }

Ledger is Json { is_saved = true }

// A line of the journal, which has the records that have changed since the ledger was saved whole.
data Entry { number: Int, path: Text, version: Published? }
Entry is Json { is_saved = true }

pub fn Ledger.new(host: Str) -> Ledger { Ledger { host } }

// Returns the ledger in `folder`, or a new one before the first run. `host` is the host's URL.
pub fn load(folder: Path, host: Str) -> Ledger {
  saved = io.read("{folder}/ledger.json") catch e {
    if e.reason is :missing { return Ledger(host) }
    fail Failure.stopped("can't read the ledger: {e}")
  }

  var ledger = json.decode_saved<Ledger>(saved) catch e {
    fail Failure.bad_input("the ledger is damaged: {e}")
  }

  if Size.of(ledger.last_entry) is none {
    fail Failure.bad_input("the ledger is damaged: last_entry is out of range")
  }

  // An agency has many clients, and one's site mustn't be published over another's.
  if ledger.host != host {
    fail Failure.bad_input("the state folder belongs to another host, {ledger.host}")
  }

  journal = io.read("{folder}/journal.jsonl") catch e {
    if e.reason is :missing { return ledger }
    fail Failure.stopped("can't read the ledger: {e}")
  }

  ledger.replay(journal)
  ledger
}

// A crash can leave half a line, or entries that the ledger already includes.
fn Ledger.replay(edit self, journal: [u8]) {
  for line in journal.split('\n') {
    entry = json.decode_saved<Entry>(line) catch _ { continue }
    if entry.number != @last_entry + 1 { continue }
    @last_entry = entry.number
    if entry.version is some(version) { @record(entry.path, version) } else { @forget(entry.path) }
  }
}

pub fn Ledger.save(self, folder: Path) {
  {
    io.save("{folder}/ledger.json", json.pretty(json.encode(self)))
    io.remove("{folder}/journal.jsonl")
  } catch e {
    fail Failure.stopped("can't save the ledger: {e}")
  }
}

// Saves one file's record, or its lack of one, without writing out all the others.
pub fn Ledger.save_record(edit self, path: Str, folder: Path) {
  @last_entry += 1
  entry = Entry { number: @last_entry, path, version: @published.get(path) }
  io.append_lines("{folder}/journal.jsonl", "{json.encode(entry)}\n") catch e {
    fail Failure.stopped("can't save the ledger: {e}")
  }
}

pub fn Ledger.etag(self, path: Str) -> ETag? { @published.get(path)?.etag }

// Returns the hash of the version that has this ETag, if it's the one that was published.
pub fn Ledger.hash_at(self, path: Str, etag: ETag) -> Text? {
  if @etag(path) == etag { @published[path].hash } else { none }
}

pub fn Ledger.record(edit self, path: Str, take version: Published) { @published[path] = version }

pub fn Ledger.forget(edit self, path: Str) {
  claim every other: Text {
    @published.get(other) == if other == path { none } else { (old @published).get(other) }
  }

  _ = @published.swap_remove(path)
}

pub fn Ledger.intend(edit self, path: Str, take intent: Intent) { @intents[path] = intent }

// Every path that it has a record or an intent for.
pub fn Ledger.paths(self) -> List<Text> { @published.keys() + @intents.keys() }

// The hashes that are some file's base, or that a survey may find to be.
pub fn Ledger.bases_in_use(self) -> Set<Text> {
  var hashes = Set<Text>()
  for _, version in @published {
    hashes.put(version.hash)
    for attempt in version.attempts { hashes.put(attempt.base) }
  }

  for _, intent in @intents {
    if intent is :put(hash) { hashes.put(hash) }
  }

  hashes
}

pub fn Ledger.has_intent(self, path: Str) -> Bool { @intents.has(path) }

// Returns the hashes of the versions that the client may have started from, to get the file that
// has this ETag. There are none if they added it.
pub fn Ledger.possible_bases(self, path: Str, on_host: ETag) -> Set<Text> {
  claim result.is_empty() == not @published.has(path)

  version = @published.get(path) else return Set()
  var hashes = Set.of([copy version.hash])
  for attempt in version.attempts {
    if attempt.replaces != on_host { hashes.put(attempt.base) }
  }

  hashes
}

// Notes that the host's file is this version of the build's with the client's edits. With no ETag
// on record, it stays theirs.
pub fn Ledger.rebase(edit self, path: Str, base: Str) {
  claim @published.get(path) == Published { hash: base, etag: none }
  claim @only_changes(old self, path) and @has_write_in_doubt == old @has_write_in_doubt

  @published[path] = Published { hash: base, etag: none }
  _ = @intents.swap_remove(path)
}

// Call this before a write to a file that has a record. The next record of that file replaces it.
pub fn Ledger.note_attempt(edit self, path: Str, take attempt: Attempt) {
  claim @trusts_no_more_than(old self) and @has_write_in_doubt == old @has_write_in_doubt

  edit version = @published.get(path) else panic("the file has a record")

  // Where ETags follow contents, a client who undid the merge and their own edit would bring it
  // back.
  if attempt.merged is not none { version.etag = none }
  version.attempts.push(attempt)
}

// Takes back the last attempt, which the host has refused.
pub fn Ledger.withdraw_attempt(edit self, path: Str) {
  claim @trusts_no_more_than(old self) and @has_write_in_doubt == old @has_write_in_doubt

  edit version = @published.get(path) else panic("the file has a record")
  _ = version.attempts.pop()
}

// Works out what became of a file's attempts, from the version that a survey has found.
pub fn Ledger.settle_attempts(edit self, path: Str, hash: Str, etag: ETag) {
  claim @trusts_no_more_than(old self) and @has_write_in_doubt == old @has_write_in_doubt

  edit version = @published.get(path) else return
  last = copy version.attempts.last() else return
  if last.merged == hash {
    @rebase(path, last.base)
  } else if not @has_write_in_doubt {
    version.attempts.retain(attempt => attempt.replaces != etag)
  }
}

spec fn Ledger.only_changes(self, earlier: Ledger, path: Text) -> Bool {
  every other: Text {
    other == path or @published.get(other) == earlier.published.get(other)
  }
}

// Whether the same files have records, and no version on the host has come to count as published.
spec fn Ledger.trusts_no_more_than(self, earlier: Ledger) -> Bool {
  every path: Text {
    @published.has(path) == earlier.published.has(path)
      and (@published.get(path)?.etag is none
        or @published.get(path)?.etag == earlier.published.get(path)?.etag)
  }
}

// Contents that the publisher didn't build or send are the client's, unless they're those that it
// left there and hasn't set out to change.
spec fn Ledger.is_clients_work(self, path: Str, hash: Text, built_hash: Text?) -> Bool {
  hash != built_hash
    and @intents.get(path) != :put(hash)
    and (hash != @published.get(path)?.hash or @intents.has(path))
}

// Takes in a version that was found on the host. `built_hash` is that of the build's file, if any.
pub fn Ledger.observe(edit self, path: Str, take found: Published, built_hash: Text?) {
  // The client's contents are never taken for the publisher's, and any others always are.
  claim @published.get(path)
    == if (old self).is_clients_work(path, old found.hash, built_hash) {
      (old @published).get(path)
    } else {
      old found
    }

  claim every other: Text {
    other == path or @published.get(other) == (old @published).get(other)
  }

  claim identical(self, Ledger { ..old self, published: @published })

  is_publishers = match @intents.get(path) {
    // If the old contents have a new ETag, the client may have put them back after the write.
    some(intent) => intent is :put(hash) and hash == found.hash
    // A host gives new ETags to files that are restored from a backup or moved to another server.
    none => found.hash == @published.get(path)?.hash
  }

  // Whoever put the build's own contents there, nothing of the client's is left to lose.
  if is_publishers or found.hash == built_hash { @record(path, found) }
}

// Call this once every file on the host has been observed. `on_host` has each one's ETag.
pub fn Ledger.finish_survey(edit self, on_host: Map<Text, ETag>) {
  // No version comes to count as published, and a deletion by the client isn't forgotten.
  claim every path: Text {
    was_removed = (old @intents).get(path) == :delete and not on_host.has(path)
    @published.get(path) == if was_removed { none } else { (old @published).get(path) }
  }

  // An intent lasts while its write may yet land, or while the host's file isn't the one on record.
  claim every path: Text {
    is_open = @has_write_in_doubt or on_host.get(path) != @published.get(path)?.etag
    @intents.get(path) == if is_open { (old @intents).get(path) } else { none }
  }

  claim @has_write_in_doubt == old @has_write_in_doubt

  for path, intent in @intents {
    if intent is :delete and not on_host.has(path) { _ = @published.swap_remove(path) }
  }

  // An intent outlasts a change by the client, or a later survey would take the old contents, if
  // they've put those back, for the publisher's.
  if @has_write_in_doubt { return }
  @intents.retain((path, _) => on_host.get(path) != @published.get(path)?.etag)
}
