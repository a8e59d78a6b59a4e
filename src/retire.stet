// Finds the files that have left the build, and decides which of them can go.
import ./address
import ./document { Document }
import ./live { Obstacle, Site }
import ./order { Order }
import ./permit { Permit }
import ./redirects { Redirects }
import ./situation { Conflict, Situation }

// Why a file that has left the build is still on the host.
pub type Delay =
  | blocked(Obstacle)
  | fate_unknown  // it's a page, and nobody has said whether it has moved or is gone

pub data Retirement {
  removals: List<Permit> = [],
  waiting: Map<Text, Delay> = Map(),
  conflicts: List<Conflict> = [],
}

// `site` is as the uploads leave it, and is left as the removals will.
pub fn plan(situation: Situation, redirects: Redirects, edit site: Site) -> Retirement {
  var retirement = Retirement {}, unwanted = Map<Text, Document>()
  for path, document in site.files {
    match standing(situation, redirects, path, document) {
      :stays => {}
      :fate_unknown => retirement.waiting[path] = :fate_unknown
      :unwanted => unwanted[path] = document
    }
  }

  for path, document in site.files {
    if not unwanted.has(path) { retirement.keep_for(path, document, edit unwanted) }
  }

  // The build's own version of a file may be held for now, and will need its files later.
  for path, version in situation.built {
    retirement.keep_for(path, version.document, edit unwanted)
  }

  for path in unwanted.keys() {
    if situation.permit(path) is not none { continue }
    retirement.conflicts.push(situation.conflict(path))
    _ = retirement.waiting.swap_remove(path)
    retirement.keep(path, edit unwanted)
  }

  for path in retirement.removal_order(site, edit unwanted) {
    if site.obstacle_to_removal(path) is not none { panic("all that a kept file needs is kept") }
    site.remove(path)
    retirement.removals.push(situation.permit(path) else panic("the conflicts have been taken out"))
  }

  retirement
}

// Files come down in the reverse of the order in which they'd go up. A rehearsal finds those that
// can't, such as two that need each other, and they're kept with all that they refer to.
fn Retirement.removal_order(
  edit self,
  site: Site,
  edit unwanted: Map<Text, Document>,
) -> List<Text> {
  if unwanted.is_empty() { return [] }
  var rehearsal = copy site, removable = Set<Text>()
  for path in reverse Order(Site(), unwanted).sequence() {
    if rehearsal.obstacle_to_removal(path) is some(obstacle) {
      @waiting[path] = :blocked(obstacle)
      continue
    }

    rehearsal.remove(path)
    removable.add(path)
  }

  for path in unwanted.keys() {
    if not removable.has(path) { @keep(path, edit unwanted) }
  }

  removable.keys().filter(path => unwanted.has(path))
}

type Standing = stays | fate_unknown | unwanted

fn standing(situation: Situation, redirects: Redirects, path: Str, document: Document) -> Standing {
  if situation.built.has(path) or redirects.wanted.has(path) { return :stays }
  if redirects.gone.has(path) { return :unwanted }

  is_clients_own = situation.ledger.etag(path) is none
  if is_clients_own or document.redirect is not none { return :stays }
  if address.is_page(path) { :fate_unknown } else { :unwanted }
}

// Takes a file out of `unwanted`, with all that it refers to.
fn Retirement.keep(edit self, path: Str, edit unwanted: Map<Text, Document>) {
  if unwanted.swap_remove(path) is some(document) { @keep_for(path, document, edit unwanted) }
}

// Takes all that the file at `path` refers to, however indirectly, out of `unwanted`.
fn Retirement.keep_for(
  edit self,
  path: Str,
  document: Document,
  edit unwanted: Map<Text, Document>,
) {
  var referrers: List<(Text, List<Text>)> = [(path, document.references())]
  while referrers.pop() is some((referrer, references)) {
    decreases unwanted.size + referrers.size

    for reference in references {
      kept = unwanted.swap_remove(reference) else continue
      @waiting[reference] = :blocked(:needed_by(referrer))
      referrers.push((reference, kept.references()))
    }
  }
}
