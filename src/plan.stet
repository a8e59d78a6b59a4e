// Decides what to change on the host, and in what order. Nothing here reads a file or makes a call.
import ./broken { BrokenLink }
import ./document { Version }
import ./folders
import ./holds { Hold }
import ./kinds
import ./live { Site }
import ./permit { Permit }
import ./redirects { Redirects }
import ./retire { Delay, Retirement }
import ./schedule { Schedule, Upload, is_uploaded, respects_client }
import ./situation { Conflict, Situation }

pub data Plan {
  uploads: List<Upload>,
  removals: List<Permit>,
  held: Map<Text, Hold>,
  waiting: Map<Text, Delay>,
  // The files that differ from the build's by the client's edits, once the plan has been carried
  // out.
  kept: List<Text>,
  skipped: List<Text>,  // only those that are in the build
  conflicts: List<Conflict>,
  broken: List<BrokenLink>,
  // The site once the plan has been carried out.
  outcome: Site,
}

pub fn make(situation: Situation) -> Plan {
  claim terminates
  claim every removal in result.removals {
    retire.is_unused(removal.path, result.outcome, situation.built)
  }

  // That goes for a merge's result too, even if it's held.
  claim every removal in result.removals { retire.is_unnamed_by(removal.path, situation.merged) }

  claim every upload in result.uploads { respects_client(situation, upload) }

  claim every upload in result.uploads { not situation.skips.covers(upload.permit.path) }
  claim every removal in result.removals { not situation.skips.covers(removal.path) }
  claim every path: Text {
    result.skipped.has(path) == (situation.built.has(path) and situation.skips.covers(path))
  }

  // A folder that's in use only loses the page that it shows once the build's own is live there.
  claim every removal in result.removals {
    every name: Text {
      if retire.is_missed_at(name, removal.path, result.outcome, situation.built) {
        has_own_page(situation, result.uploads, name)
      }
    }
  }

  // The outcome has every file that the plan leaves alone, so the other claims are about those too.
  claim every path, file in situation.hosted {
    is_uploaded(result.uploads, path)
      or result.removals.any(removal => removal.path == path)
      or identical(result.outcome.files.get(path), file.document)
  }

  claim every link: BrokenLink {
    if broken.is_broken(link, result.outcome) { result.broken.has(link) }
  }

  claim every removal in result.removals {
    if kinds.is_page(removal.path) { redirects.may_be_gone(situation, removal.path) }
  }

  redirects = redirects.plan(situation)
  Draft { schedule, retirement, outcome } = final_draft(situation, redirects)
  Plan {
    kept: kept_files(situation, schedule.held),
    skipped: situation.skipped(),
    conflicts: schedule.conflicts.union(retirement.conflicts).into_list(),
    broken: broken.find(outcome, situation),
    uploads: schedule.uploads,
    held: schedule.held,
    removals: retirement.removals,
    waiting: retirement.waiting,
    outcome,
  }
}

// The uploads, the removals that they make possible, and the site that's left.
data Draft { schedule: Schedule, retirement: Retirement, outcome: Site }

// A redirect that's gone but has to wait follows its page meanwhile, or the page couldn't move.
// What has to wait depends on the uploads, so it takes a draft without stopgaps to tell which are
// needed.
fn final_draft(situation: Situation, redirects: Redirects) -> Draft {
  first = draft(situation, redirects, stopgaps: Map())
  stopgaps = redirects.stopgaps.filter((path, _) => first.retirement.waiting.has(path))
  if stopgaps.is_empty() { first } else { draft(situation, redirects, stopgaps) }
}

fn draft(situation: Situation, redirects: Redirects, stopgaps: Map<Text, Version>) -> Draft {
  var site = situation.live_site()
  schedule = schedule.plan(situation, redirects.wanted, stopgaps, edit site)
  renewed = renewed_folders(situation, schedule.uploads)
  retirement = retire.plan(situation, redirects, renewed, edit site)

  // Without this step, proving make's claim about folders takes a long search.
  prove every name: Text {
    if renewed.has(name) { has_own_page(situation, schedule.uploads, name) }
  }

  Draft { schedule, retirement, outcome: site }
}

fn kept_files(situation: Situation, held: Map<Text, Hold>) -> List<Text> {
  situation.merged.keys().filter(path => {
    not held.has(path) and situation.merged[path].hash != situation.built[path].hash
  })
}

// Returns the folders where the build's own index page is live, once the uploads are done.
fn renewed_folders(situation: Situation, uploads: [Upload]) -> Set<Text> {
  claim every folder in result { has_own_page(situation, uploads, folder) }

  var renewed = Set<Text>()
  uploaded = Set.of(uploads.map(upload => copy upload.permit.path))
  for path, _ in situation.built {
    folder = folders.folder_for(path) else continue
    is_live = uploaded.has(path) or situation.is_live(path)
    if is_live and situation.built_page(folder) == path { renewed.put(folder) }
  }

  renewed
}

// Whether the build has an index page in a folder, and the host has that version or is sent it. If
// the page is merged, that's the result.
spec fn has_own_page(situation: Situation, uploads: [Upload], folder: Text) -> Bool {
  page = situation.built_page(folder) else return false
  version = situation.merged.get(page) else situation.built.get(page)
  is_uploaded(uploads, page) or situation.hosted.get(page)?.hash == version?.hash
}

pub type Step = upload(Upload) | remove(Permit)

pub fn Step.path(self) -> Str {
  match self {
    :upload(upload) => upload.permit.path
    :remove(permit) => permit.path
  }
}

pub fn Plan.all_steps(self) -> List<Step> {
  @uploads.map(upload => Step.upload(upload)) + @removals.map(permit => Step.remove(permit))
}

// Returns the steps to take before the next survey. Removals get a survey of their own, since the
// client may start to use a file while the uploads are going on.
pub fn Plan.next_steps(self) -> List<Step> {
  var steps = @all_steps()
  if not @uploads.is_empty() { steps.truncate(@uploads.size) }
  steps
}
