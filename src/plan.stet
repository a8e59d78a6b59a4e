// Decides what to change on the host, and in what order. Nothing here reads a file or makes a call.
import ./address
import ./broken { BrokenLink }
import ./document { Version }
import ./folders
import ./holds { Hold }
import ./live { Site }
import ./order { Order }
import ./permit { Permit }
import ./redirects { Redirects }
import ./retire { Delay, Retirement }
import ./situation { Conflict, Situation }

// If `version` is a merge, `merged_with` is the hash of the build's side.
pub data Upload { permit: Permit, version: Version, merged_with: Text? = none }

// The hash that goes on record, which later merges start from.
pub fn Upload.base(self) -> Text { @merged_with else @version.hash }

pub data Plan {
  uploads: List<Upload> = [],
  removals: List<Permit> = [],
  held: Map<Text, Hold> = Map(),
  waiting: Map<Text, Delay> = Map(),
  // The files that differ from the build's by the client's edits, once the plan has been carried
  // out.
  kept: List<Text> = [],
  skipped: List<Text> = [],  // only those that are in the build
  conflicts: List<Conflict> = [],
  broken: List<BrokenLink> = [],
  // The site once the plan has been carried out.
  outcome: Site,
}

pub fn make(situation: Situation) -> Plan {
  claim terminates
  claim every removal in result.removals {
    retire.is_unused(removal.path, result.outcome, situation.built)
  }

  // That goes for a merge's result too, even if it's held.
  claim every removal in result.removals { retire.is_unnamed_by(removal.path, situation.merged) }

  claim every upload in result.uploads { respects_client(situation, upload) }

  claim every upload in result.uploads { not situation.skips.covers(upload.permit.path) }
  claim every removal in result.removals { not situation.skips.covers(removal.path) }
  claim every path: Text {
    result.skipped.has(path) == (situation.built.has(path) and situation.skips.covers(path))
  }

  // A folder that's in use only loses the page that it shows once the build's own is live there.
  claim every removal in result.removals {
    every name: Text {
      if retire.is_missed_at(name, removal.path, result.outcome, situation.built) {
        has_own_page(situation, result.uploads, name)
      }
    }
  }

  // The outcome has every file that the plan leaves alone, so the other claims are about those too.
  claim every path, file in situation.hosted {
    is_uploaded(result.uploads, path)
      or result.removals.any(removal => removal.path == path)
      or identical(result.outcome.files.get(path), file.document)
  }

  claim every link: BrokenLink {
    if broken.is_broken(link, result.outcome) { result.broken.has(link) }
  }

  claim every removal in result.removals {
    if address.is_page(removal.path) { redirects.may_be_gone(situation, removal.path) }
  }

  redirects = redirects.merge(situation)
  plan = draft(situation, redirects, redirects.wanted)

  // A redirect that's gone but has to wait follows its page meanwhile, or the page couldn't move.
  stopgaps = redirects.stopgaps.filter((path, _) => plan.waiting.has(path))
  if stopgaps.is_empty() { return plan }
  var wanted = copy redirects.wanted
  for path, version in stopgaps { wanted[path] = version }
  var revised = draft(situation, redirects, wanted)
  revised.held.retain((path, _) => not stopgaps.has(path))  // One that can't follow just waits.
  revised
}

// Returns the plan that writes the `wanted` redirects.
fn draft(situation: Situation, redirects: Redirects, wanted: Map<Text, Version>) -> Plan {
  claim every upload in result.uploads { not situation.skips.covers(upload.permit.path) }

  var plan = Plan { skipped: situation.skipped(), outcome: situation.live_site() }
  var uploads = Map<Text, Upload>()
  for path, version in situation.built {
    if not situation.is_live(path) { plan.propose(situation, path, version, edit uploads) }
  }

  for path, version in wanted {
    if not situation.is_hosted(path, version) {
      plan.propose(situation, path, version, edit uploads)
    }
  }

  prove every _, upload in uploads { respects_client(situation, upload) }
  prove every path, _ in uploads { not situation.skips.covers(path) }
  plan.schedule(uploads, situation)

  Retirement { removals, waiting, conflicts } =
    retire.plan(situation, redirects, plan.renewed_folders(situation), edit plan.outcome)
  broken = broken.find(plan.outcome, situation)
  kept = situation.merged.keys().filter(path => {
    not plan.held.has(path) and situation.merged[path].hash != situation.built.get(path)?.hash
  })

  // The client's redirect may be in the way both of its stopgap and of its removal.
  all_conflicts = Set.of(plan.conflicts + conflicts).into_list()
  Plan { ..plan, removals, waiting, kept, broken, conflicts: all_conflicts }
}

// Whether an upload replaces the version that was surveyed, and that's the publisher's own, or is
// approved by name, or else is replaced by its merge and goes on record as one.
spec fn respects_client(situation: Situation, upload: Upload) -> Bool {
  path = upload.permit.path
  on_host = situation.hosted.get(path)?.etag
  upload.permit.expected == on_host
    and (situation.permit(path) is not none
      or (identical(situation.merged.get(path), upload.version)
        and situation.built.has(path)
        and upload.merged_with == situation.built.get(path)?.hash))
}

spec fn is_uploaded(uploads: [Upload], path: Text) -> Bool {
  any upload in uploads { upload.permit.path == path }
}

// Returns the folders where the build's own index page is live, once the uploads are done.
fn Plan.renewed_folders(self, situation: Situation) -> Set<Text> {
  claim every folder in result { has_own_page(situation, @uploads, folder) }

  var renewed = Set<Text>()
  uploaded = Set.of(@uploads.map(upload => copy upload.permit.path))
  for path, _ in situation.built {
    folder = folders.folder_for(path) else continue
    is_live = uploaded.has(path) or situation.is_live(path)
    if is_live and situation.built_page(folder) == path { renewed.put(folder) }
  }

  renewed
}

// Whether the build has an index page in a folder, and the host has that version or is sent it. If
// the page is merged, that's the result.
spec fn has_own_page(situation: Situation, uploads: [Upload], folder: Text) -> Bool {
  page = situation.built_page(folder) else return false
  version = situation.merged.get(page) else situation.built.get(page)
  is_uploaded(uploads, page) or situation.hosted.get(page)?.hash == version?.hash
}

pub type Step = upload(Upload) | remove(Permit)

pub fn Step.path(self) -> Str {
  match self {
    :upload(upload) => upload.permit.path
    :remove(permit) => permit.path
  }
}

pub fn Plan.all_steps(self) -> List<Step> {
  @uploads.map(upload => Step.upload(upload)) + @removals.map(permit => Step.remove(permit))
}

// Returns the steps to take before the next survey. Removals get a survey of their own, since the
// client may start to use a file while the uploads are going on.
pub fn Plan.next_steps(self) -> List<Step> {
  var steps = @all_steps()
  if not @uploads.is_empty() { steps.truncate(@uploads.size) }
  steps
}

// Adds an upload for a file, unless it's skipped or the client's work is in the way.
fn Plan.propose(
  edit self,
  situation: Situation,
  path: Str,
  version: Version,
  edit uploads: Map<Text, Upload>,
) {
  if situation.skips.covers(path) { return }
  match permitted_upload(situation, path, version) {
    some(upload) => uploads[path] = upload
    none => @conflicts.push(situation.conflict(path))
  }
}

fn permitted_upload(situation: Situation, path: Str, version: Version) -> Upload? {
  claim if result is some(upload) {
    upload.permit.path == path and respects_client(situation, upload)
  }

  if situation.permit(path) is some(permit) { return Upload { permit, version } }
  Upload {
    permit: try situation.merge_permit(path),
    version: situation.merged[path],
    merged_with: situation.built[path].hash,
  }
}

fn Plan.schedule(edit self, uploads: Map<Text, Upload>, situation: Situation) {
  proved require every path, upload in uploads { upload.permit.path == path }
  claim every path: Text {
    is_uploaded(@uploads, path)
      or identical(@outcome.files.get(path), (old @outcome).files.get(path))
  }

  claim if (old @uploads).is_empty() {
    every upload in @uploads { identical(uploads.get(upload.permit.path), upload) }
  }

  changes = Map.of_pairs(uploads.map((path, upload) => (copy path, copy upload.version.document)))
  order = Order(@outcome, changes)
  sequence = order.sequence()
  @held = holds.find(situation, @outcome, changes, order, sequence)
  for path in sequence {
    if @held.has(path) { continue }
    if @outcome.obstacle_to_put(path, changes[path]) is not none {
      panic("an upload that relies on a held one is held too")
    }

    @outcome.put(path, changes[path])
    @uploads.push(uploads[path])
  }
}
