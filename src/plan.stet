// Decides what to change on the host, and in what order. Nothing here reads a file or makes a call.
import ./address
import ./broken { BrokenLink }
import ./document { Version }
import ./live { Obstacle, Site }
import ./order { Order }
import ./permit { Permit }
import ./redirects
import ./retire { Delay, Retirement }
import ./situation { Conflict, Situation }

pub data Upload { permit: Permit, version: Version }

// Why a file that should go up can't.
pub type Hold = blocked(Obstacle) | waits_for(Text)

pub data Plan {
  uploads: List<Upload> = [],
  removals: List<Permit> = [],
  held: Map<Text, Hold> = Map(),
  waiting: Map<Text, Delay> = Map(),
  conflicts: List<Conflict> = [],
  broken: List<BrokenLink> = [],
  // The site once the plan has been carried out.
  outcome: Site,
}

pub fn make(situation: Situation) -> Plan {
  claim terminates
  claim every removal in result.removals {
    retire.is_unused(removal.path, result.outcome, situation.built)
  }

  // The outcome has every file that the plan leaves alone, so the other claims are about those too.
  claim every path, file in situation.hosted {
    is_uploaded(result.uploads, path)
      or result.removals.any(removal => removal.path == path)
      or identical(result.outcome.files.get(path), file.document)
  }

  claim every link: BrokenLink {
    if broken.is_broken(link, result.outcome) { result.broken.has(link) }
  }

  claim every removal in result.removals {
    if address.is_page(removal.path) { redirects.may_be_gone(situation, removal.path) }
  }

  var plan = Plan { outcome: situation.live_site() }
  redirects = redirects.merge(situation)
  var uploads = plan.permitted_uploads(situation, situation.built)
  for path, upload in plan.permitted_uploads(situation, redirects.wanted) { uploads[path] = upload }
  plan.schedule(uploads)

  Retirement { removals, waiting, conflicts } = retire.plan(situation, redirects, edit plan.outcome)
  broken = broken.find(plan.outcome, situation.built)
  Plan { ..plan, removals, waiting, broken, conflicts: plan.conflicts + conflicts }
}

spec fn is_uploaded(uploads: [Upload], path: Text) -> Bool {
  any upload in uploads { upload.permit.path == path }
}

pub type Step = upload(Upload) | remove(Permit)

pub fn Step.path(self) -> Str {
  match self {
    :upload(upload) => upload.permit.path
    :remove(permit) => permit.path
  }
}

pub fn Plan.all_steps(self) -> List<Step> {
  @uploads.map(upload => Step.upload(upload)) + @removals.map(permit => Step.remove(permit))
}

// Returns the steps to take before the next survey. Removals get a survey of their own, since the
// client may start to use a file while the uploads are going on.
pub fn Plan.next_steps(self) -> List<Step> {
  var steps = @all_steps()
  if not @uploads.is_empty() { steps.truncate(@uploads.size) }
  steps
}

// Returns an upload for each wanted file that the host lacks, unless the client's work is in the
// way.
fn Plan.permitted_uploads(
  edit self,
  situation: Situation,
  wanted: Map<Text, Version>,
) -> Map<Text, Upload> {
  claim every path, upload in result { upload.permit.path == path }
  claim identical(@outcome, old @outcome)

  var uploads = Map<Text, Upload>()
  for path, version in wanted {
    if situation.hosted.get(path)?.hash == version.hash { continue }
    match situation.permit(path) {
      some(permit) => uploads[path] = Upload { permit, version }
      none => @conflicts.push(situation.conflict(path))
    }
  }

  uploads
}

fn Plan.schedule(edit self, uploads: Map<Text, Upload>) {
  proved require every path, upload in uploads { upload.permit.path == path }
  claim every path: Text {
    is_uploaded(@uploads, path)
      or identical(@outcome.files.get(path), (old @outcome).files.get(path))
  }

  changes = Map.of_pairs(uploads.map((path, upload) => (copy path, copy upload.version.document)))
  order = Order(@outcome, changes)
  sequence = order.sequence()

  // A rehearsal finds the files that the rules refuse. Those that wait for them stay back too.
  var rehearsal = copy @outcome
  for path in sequence {
    match rehearsal.obstacle_to_put(path, changes[path]) {
      some(:lacks(other) | :no_real_page(other)) if @held.has(other) =>
        @held[path] = :waits_for(other)
      some(obstacle) => @held[path] = :blocked(obstacle)
      none => rehearsal.put(path, changes[path])
    }
  }

  for path, cause in order.held_up_by(@held.keys()) { @held[path] = :waits_for(cause) }

  for path in sequence {
    if @held.has(path) { continue }
    if @outcome.obstacle_to_put(path, changes[path]) is not none {
      panic("an upload that relies on a held one is held too")
    }

    @outcome.put(path, changes[path])
    @uploads.push(uploads[path])
  }
}
