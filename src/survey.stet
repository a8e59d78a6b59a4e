// Finds out what's on the host, and what each file there refers to.
import tasks
import ./address { Home }
import ./copies { Copies }
import ./document { Document, Version }
import ./failure { Failure }
import ./host { Host, ListedFile }
import ./ledger { Ledger, Published }
import ./merge
import ./scan
import ./situation { HostedFile }
import ./skips { Skips }

const downloads_at_once = 4

// `seen` is the last survey's result, which saves downloading a file twice in one run.
pub data Surveyor { host: Host, home: Home, copies: Copies?, seen: Map<Text, HostedFile> = Map() }

// Returns the host's files, and brings the ledger up to date with them. With `keeps_edits`, a file
// comes with its contents if a merge may need them.
pub fn Surveyor.survey(
  edit self,
  built: Map<Text, Version>,
  skips: Skips,
  keeps_edits: Bool,
  edit ledger: Ledger,
) -> Map<Text, HostedFile> {
  claim before Ledger.observe(_, path, _, built_hash) { built_hash == built.get(path)?.hash }

  listed = @host.list().sorted_by(file => file.path[..])
  found = tasks.map(listed, max_tasks: downloads_at_once, file => {
    @known(file, built, ledger, skips) else @download(file, built, ledger, keeps_edits)
  })

  var hosted = Map<Text, HostedFile>(), not_found = Set<Text>()
  for index, listing in listed {
    file = found[index] else {
      not_found.add(listing.path)
      continue
    }

    if file.hash is some(hash) {
      ledger.observe(
        listing.path,
        Published { hash, etag: file.etag },
        built.get(listing.path)?.hash,
      )

      ledger.settle_attempts(listing.path, hash, file.etag)
    }

    hosted[listing.path] = file
  }

  @confirm_gone(not_found)
  ledger.finish_survey(Map.of_pairs(hosted.map((path, file) => (copy path, copy file.etag))))
  @seen = hosted
  hosted
}

// A file that's listed and then isn't found has usually just been deleted. If it's still listed,
// there's no telling what it needs.
fn Surveyor.confirm_gone(self, paths: Set<Text>) {
  if paths.is_empty() { return }
  for file in @host.list() {
    if paths.has(file.path) {
      fail Failure.stopped("can't download {file.path}: the host lists it, and says it isn't there")
    }
  }
}

// A download that came with no ETag may be newer than the listing. Stops if one of these was.
pub fn Surveyor.confirm_etags(self, paths: [Text]) {
  assumed = paths.filter(path => @seen.get(path)?.is_etag_assumed == true)
  if assumed.is_empty() { return }
  listed = Map.of(@host.list(), file => (copy file.path, copy file.etag))
  for path in assumed {
    if listed.get(path) != @seen[path].etag {
      fail Failure.stopped("can't save a copy of {path}: it changed on the host during the run")
    }
  }
}

// Returns what there is to know of a file, unless that takes a download.
fn Surveyor.known(
  self,
  file: ListedFile,
  built: Map<Text, Version>,
  ledger: Ledger,
  skips: Skips,
) -> HostedFile? {
  // A hash is only taken on trust for the very version that it was found or published with.
  claim if result is some(found) { found.etag == file.etag }
  claim if result?.hash is some(trusted) {
    (@seen.get(file.path) is some(seen) and seen.etag == file.etag and seen.hash == trusted)
      or (ledger.published.get(file.path) is some(record)
        and record.hash == trusted
        and record.etag == file.etag)
  }

  if @seen.get(file.path) is some(earlier) and earlier.etag == file.etag { return earlier }

  hash = ledger.hash_at(file.path, file.etag)
  if built.get(file.path) is some(version) and version.hash == hash {
    return HostedFile { etag: file.etag, hash, document: version.document }
  }

  // Nothing depends on whose a skipped file is, but what it refers to still has to be known.
  is_publishers_concern = not skips.covers(file.path)
    and (built.has(file.path) or ledger.published.has(file.path) or ledger.has_intent(file.path))
  if scan.can_refer(file.path) or (hash is none and is_publishers_concern) { return none }
  HostedFile { etag: file.etag, hash, document: Document {} }
}

fn Surveyor.download(
  self,
  file: ListedFile,
  built: Map<Text, Version>,
  ledger: Ledger,
  keeps_edits: Bool,
) -> HostedFile? {
  // The file may have changed since the listing, so contents go with the ETag that came with them.
  claim if succeeds and result is some(found) {
    any Host.download(_, path, _, _) returned some(reply) {
      path == file.path and found.hash == reply.hash and found.etag == (reply.etag else file.etag)
    }
  }

  draft = if @copies is some(copies) { copies.draft(file.path) } else { none }
  download = try @host.download(file.path, keeps_contents: scan.can_refer(file.path), draft)
  document = scan.scan(@home, file.path, download.contents)
  etag = download.etag else file.etag
  may_merge = keeps_edits
    and merge.is_mergeable(file.path)
    and download.contents.size <= merge.max_bytes
    and (built.get(file.path) is some(version) and version.hash != download.hash)
    and (ledger.published.get(file.path) is some(record) and record.etag != etag)
  contents = if may_merge { Frozen.of(take download.contents) } else { none }
  HostedFile {
    etag,
    hash: download.hash,
    document,
    contents,
    is_etag_assumed: download.etag is none,
  }
}
