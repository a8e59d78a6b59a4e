// Decides which of the client's edits can be merged with the build, and works out the results.
import ./address { Home }
import ./bases { Bases }
import ./build { Build }
import ./document { Version, hash_of }
import ./merge
import ./scan
import ./situation { HostedFile, Situation }

type Outcome = merged(Version) | clash | unmergeable

pub type Merger {
  home: Home,
  // Each round of a run asks again. The key is a path, and the hashes of a base and the host's
  // file.
  outcomes: Map<(Text, Text, Text?), Outcome> = Map(),
}

pub fn Merger.new(take home: Home) -> Merger { Merger { home } }

// Adds to a situation the result, or the clash, for each file that `--merge` covers.
pub fn Merger.merge_edits(edit self, edit situation: Situation, bases: Bases, build: Build) {
  claim identical(situation, Situation {
    ..old situation,
    merged: situation.merged,
    clashes: situation.clashes,
  })

  // A file that the client added or deleted, or that has left the build or is skipped, is never
  // merged.
  claim every path, _ in situation.merged {
    (old situation.merged).has(path)
      or (merge.is_mergeable(path)
        and build.files.has(path)
        and not situation.skips.covers(path)
        and situation.hosted.has(path)
        and situation.ledger.published.has(path))
  }

  for path, built in build.files {
    file = situation.hosted.get(path) else continue
    if file.hash == built.hash or not merge.is_mergeable(path) { continue }
    if situation.skips.covers(path) { continue }

    // It isn't edited, or losing that is approved.
    if situation.permit(path) is not none { continue }
    if file.document.redirect is not none or built.document.redirect is not none { continue }

    outcomes = situation.ledger.possible_bases(path, file.etag).map(base => {
      copy @outcomes.get_or_insert_by((path, base, file.hash), () => {
        merge_file(@home, path, file, base, bases, build)
      })
    })

    // Where the base is in doubt, it mustn't matter which is right.
    outcome = outcomes.first() else continue
    if not outcomes.all(other => is_same(other, outcome)) { continue }
    match outcome {
      :merged(version) => situation.merged[path] = version
      :clash => situation.clashes.put(path)
      :unmergeable => {}
    }
  }
}

fn is_same(one: Outcome, other: Outcome) -> Bool {
  if one is :merged(a) and other is :merged(b) { a.hash == b.hash } else { one == other }
}

fn merge_file(
  home: Home,
  path: Str,
  file: HostedFile,
  base_hash: Str,
  bases: Bases,
  build: Build,
) -> Outcome {
  // The result is the host's own version, or else the merge of that with this base and the build's.
  claim if succeeds and result is :merged(version) and version.hash != file.hash {
    last merge.merge(base, client, built) returned contents
      and hash_of(base) == base_hash
      and file.contents is some(edited)
      and client == edited
      and hash_of(built) == build.files.get(path)?.hash
      and version.generated == contents
  }

  if base_hash == build.files[path].hash and file.hash is some(hash) {
    return :merged(Version { hash, document: file.document })
  }

  edited = file.contents else return :unmergeable
  base = bases.read(base_hash, build) else return :unmergeable
  if base.size > merge.max_bytes { return :unmergeable }  // Even scanning it could take too long.
  if scan.scan(home, path, base).redirect is not none { return :unmergeable }

  contents = merge.merge(base, edited, build.contents(path)) catch merge.Refusal(refusal) {
    return if refusal is :clash { :clash } else { :unmergeable }
  }

  document = scan.scan(home, path, contents)
  if document.redirect is not none { return :unmergeable }
  :merged(Version { hash: hash_of(contents), document, generated: contents })
}
