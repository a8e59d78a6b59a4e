// Finds the files that the host lacks, and decides which of them go up, and in what order.
import ./document { Version }
import ./etag { ETag }
import ./holds { Hold }
import ./ledger { Attempt, Published }
import ./live { Site }
import ./order { Order }
import ./permit { Permit }
import ./situation { Conflict, Situation }

// If `version` is a merge, `merged_with` is the hash of the build's side.
pub data Upload { permit: Permit, version: Version, merged_with: Text? = none }

// The hash that goes on record, which later merges start from.
pub fn Upload.base(self) -> Text { @merged_with else @version.hash }

// What goes on record before the host answers.
pub fn Upload.as_attempt(self) -> Attempt {
  merged = if @merged_with is none { none } else { @version.hash }
  Attempt { base: @base(), replaces: @permit.expected, merged }
}

// What goes on record once the host has confirmed it. A merge that differs from the build's side
// gets no ETag, so that it stays the client's.
pub fn Upload.as_published(self, etag: ETag?) -> Published {
  Published { hash: @base(), etag: if @version.hash == @base() { etag } else { none } }
}

pub data Schedule { uploads: List<Upload>, held: Map<Text, Hold>, conflicts: Set<Conflict> }

// Covers the build's files and these redirects. A stopgap is a redirect that the release can do
// without, so it's dropped where another would be held. `site` is left as the uploads will leave
// it.
pub fn plan(
  situation: Situation,
  redirects: Map<Text, Version>,
  stopgaps: Map<Text, Version>,
  edit site: Site,
) -> Schedule {
  claim every upload in result.uploads { respects_client(situation, upload) }
  claim every upload in result.uploads { not situation.skips.covers(upload.permit.path) }
  claim every path: Text {
    is_uploaded(result.uploads, path) or identical(site.files.get(path), (old site).files.get(path))
  }

  Proposal { uploads, conflicts } = propose(situation, redirects, stopgaps)
  changes = Map.of_pairs(uploads.map((path, upload) => (copy path, copy upload.version.document)))
  order = Order(site, changes)
  sequence = order.sequence()
  held = holds.find(situation, site, changes, order, sequence)
  Schedule {
    uploads: put_all(uploads, sequence.filter(path => not held.has(path)), edit site),
    held: held.filter((path, _) => not stopgaps.has(path)),
    conflicts,
  }
}

// Whether an upload replaces the version that was surveyed, and that's the publisher's own, or is
// approved by name, or else is replaced by its merge and goes on record as one.
pub spec fn respects_client(situation: Situation, upload: Upload) -> Bool {
  path = upload.permit.path
  on_host = situation.hosted.get(path)?.etag
  upload.permit.expected == on_host
    and (situation.permit(path) is not none
      or (identical(situation.merged.get(path), upload.version)
        and situation.built.has(path)
        and upload.merged_with == situation.built.get(path)?.hash))
}

pub spec fn is_uploaded(uploads: [Upload], path: Text) -> Bool {
  any upload in uploads { upload.permit.path == path }
}

// What would go up if nothing were held.
type Proposal { uploads: Map<Text, Upload> = Map(), conflicts: Set<Conflict> = Set() }

spec fn Proposal.is_permitted(self, situation: Situation) -> Bool {
  every path, upload in @uploads {
    upload.permit.path == path
      and respects_client(situation, upload)
      and not situation.skips.covers(path)
  }
}

fn propose(
  situation: Situation,
  redirects: Map<Text, Version>,
  stopgaps: Map<Text, Version>,
) -> Proposal {
  claim result.is_permitted(situation)

  var proposal = Proposal {}
  for path, version in situation.built {
    if not situation.is_live(path) { proposal.add(situation, path, version) }
  }

  proposal.add_redirects(situation, redirects)
  proposal.add_redirects(situation, stopgaps)
  proposal
}

fn Proposal.add_redirects(edit self, situation: Situation, redirects: Map<Text, Version>) {
  claim if (old self).is_permitted(situation) { @is_permitted(situation) }

  for path, version in redirects {
    if not situation.is_hosted(path, version) { @add(situation, path, version) }
  }
}

// Adds an upload for a file, unless it's skipped or the client's work is in the way.
fn Proposal.add(edit self, situation: Situation, path: Str, version: Version) {
  claim if (old self).is_permitted(situation) { @is_permitted(situation) }

  if situation.skips.covers(path) { return }
  match permitted_upload(situation, path, version) {
    some(upload) => @uploads[path] = upload
    none => @conflicts.put(situation.conflict(path))
  }
}

fn permitted_upload(situation: Situation, path: Str, version: Version) -> Upload? {
  claim if result is some(upload) {
    upload.permit.path == path and respects_client(situation, upload)
  }

  if situation.permit(path) is some(permit) { return Upload { permit, version } }
  Upload {
    permit: try situation.merge_permit(path),
    version: situation.merged[path],
    merged_with: situation.built[path].hash,
  }
}

fn put_all(uploads: Map<Text, Upload>, paths: [Text], edit site: Site) -> List<Upload> {
  proved require every path, upload in uploads { upload.permit.path == path }
  claim every upload in result { identical(uploads.get(upload.permit.path), upload) }
  claim every path: Text {
    is_uploaded(result, path) or identical(site.files.get(path), (old site).files.get(path))
  }

  var done = List<Upload>()
  for path in paths {
    upload = uploads[path]
    if site.obstacle_to_put(path, upload.version.document) is not none {
      panic("an upload that relies on a held one is held too")
    }

    site.put(path, upload.version.document)
    done.push(upload)
  }

  done
}
