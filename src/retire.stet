// Finds the files that have left the build, and decides which of them can go.
import ./document { Document, Mention, Version }
import ./folders
import ./kinds
import ./live { Obstacle, Site }
import ./order { Order }
import ./permit { Permit }
import ./redirects { Redirects }
import ./situation { Conflict, Situation }

// Why a file that has left the build is still on the host.
pub type Delay =
  | blocked(Obstacle)
  | fate_unknown  // it's a page, and nobody has said whether it has moved or is gone

pub data Retirement {
  removals: List<Permit> = [],
  waiting: Map<Text, Delay> = Map(),
  conflicts: Set<Conflict> = Set(),
}

// `site` is as the uploads leave it, and is left as the removals will. `renewed` has the folders
// where the build's own index page is live.
pub fn plan(
  situation: Situation,
  redirects: Redirects,
  renewed: Set<Text>,
  edit site: Site,
) -> Retirement {
  claim every removal in result.removals { is_unused(removal.path, site, situation.built) }
  claim every removal in result.removals { is_unnamed_by(removal.path, situation.merged) }
  claim every removal in result.removals { may_go(situation, redirects, old site, removal.path) }

  claim every removal in result.removals {
    every name: Text {
      if is_missed_at(name, removal.path, site, situation.built) { renewed.has(name) }
    }
  }

  // Nothing else changes, so the claims above are about every file that stays.
  claim every path: Text {
    result.removals.any(removal => removal.path == path)
      or identical(site.files.get(path), (old site).files.get(path))
  }

  var retirement = Retirement {}
  paths = retirement.choose(situation, redirects, renewed, site)
  removals = remove_all(situation, paths, edit site)
  prove every path, document in site.files {
    not paths.has(path)
      and (old site).files.has(path)
      and identical((old site).files[path], document)
  }

  prove every path in paths {
    every name: Text {
      if site.shown_with(name, path) == path { paths.has((old site).shown(name)) }
    }
  }

  Retirement { ..retirement, removals }
}

// Returns the files to remove, in order, and notes why the others that have left the build stay.
fn Retirement.choose(
  edit self,
  situation: Situation,
  redirects: Redirects,
  renewed: Set<Text>,
  site: Site,
) -> List<Text> {
  claim every path in result {
    site.files.has(path) and may_go(situation, redirects, site, path)
  }

  claim every path in result {
    every other, document in site.files {
      result.has(other) or spares(document, path, site, renewed)
    }
  }

  claim every path in result {
    every _, version in situation.built { spares(version.document, path, site, renewed) }
  }

  claim every path in result {
    every _, version in situation.merged { spares(version.document, path, site, renewed) }
  }

  var unwanted = @find_unwanted(situation, redirects, renewed, site)
  spec candidates = unwanted
  @keep_for_site(site, renewed, edit unwanted)
  spec after_site = unwanted
  @keep_for_build(situation.built, site, renewed, edit unwanted)
  prove is_pruned(candidates, unwanted)
  spec after_build = unwanted
  @keep_for_build(situation.merged, site, renewed, edit unwanted)
  spec after_merges = unwanted
  prove is_pruned(candidates, unwanted)
  @keep_conflicts(situation, edit unwanted)
  prove is_pruned(candidates, unwanted)
  removable = @rehearse(site, unwanted)
  @keep_all_but(removable, edit unwanted)
  paths = still_unwanted(removable, unwanted)
  prove is_pruned(candidates, unwanted)
  prove every path, _ in unwanted {
    after_merges.has(path) and after_build.has(path) and after_site.has(path)
  }

  prove every path, document in site.files {
    candidates.has(path) or spares_all(document, unwanted, site, renewed)
  }

  prove every path, widened in candidates {
    unwanted.has(path)
      or (refers_to_none(widened, unwanted)
        and spares_all(site.files[path], unwanted, site, renewed))
  }

  prove every path, document in site.files {
    unwanted.has(path) or spares_all(document, unwanted, site, renewed)
  }

  prove every _, version in situation.built {
    spares_all(version.document, unwanted, site, renewed)
  }

  prove every _, version in situation.merged {
    spares_all(version.document, unwanted, site, renewed)
  }

  prove every path in paths { unwanted.has(path) and candidates.has(path) }
  paths
}

// Whether a file isn't in the build, and nothing there or on the site refers to it in any way.
pub spec fn is_unused(path: Text, site: Site, built: Map<Text, Version>) -> Bool {
  not built.has(path)
    and (every _, document in site.files { not document.refers_to(path) })
    and (every _, version in built { not version.document.refers_to(path) })
}

pub spec fn is_unnamed_by(path: Text, versions: Map<Text, Version>) -> Bool {
  every _, version in versions { not version.document.refers_to(path) }
}

// Whether a name is in use, in the build or on the site, and would lead to `path` if that had
// stayed.
pub spec fn is_missed_at(name: Text, path: Text, site: Site, built: Map<Text, Version>) -> Bool {
  site.shown_with(name, path) == path
    and ((any _, document in site.files { document.refers_to(name) })
      or any _, version in built { version.document.refers_to(name) })
}

// Whether a document doesn't name `path`, and only leads to it through renewed folders.
spec fn spares(document: Document, path: Text, site: Site, renewed: Set<Text>) -> Bool {
  opaque

  not document.refers_to(path) and every name: Text {
    if document.refers_to(name) and site.shown(name) == path { renewed.has(name) }
  }
}

spec fn spares_all(document: Document, unwanted: Unwanted, site: Site, renewed: Set<Text>) -> Bool {
  every path, _ in unwanted { spares(document, path, site, renewed) }
}

spec fn is_widened(document: Document, widened: Document, site: Site, renewed: Set<Text>) -> Bool {
  every path: Text {
    widened.refers_to(path) or spares(document, path, site, renewed)
  }
}

// A page or a redirect is an address, which lives on unless it's gone. A skipped file stays.
spec fn may_go(situation: Situation, redirects: Redirects, site: Site, path: Text) -> Bool {
  not situation.built.has(path)
    and not situation.skips.covers(path)
    and (redirects.gone.has(path) or (not kinds.is_page(path) and site.serves(path)))
}

// Adds the page that each of a document's folders shows, unless the build's own can take over.
fn with_pages(document: Document, site: Site, renewed: Set<Text>) -> Document {
  claim is_widened(document, result, site, renewed)

  var widened = copy document
  names = document.references()
  for index, name in names {
    invariant every known: Text {
      if document.refers_to(known) { widened.refers_to(known) }
    }

    invariant every done in names[..index] {
      renewed.has(done) or widened.refers_to(site.shown(done))
    }

    if folders.is_folder(name) and not renewed.has(name) {
      widened.mentions[site.file_for(name)] = Mention {}
    }
  }

  widened
}

// The files that are to come down, unless something turns out to keep them.
type Unwanted = Map<Text, Document>

spec fn refers_to_none(document: Document, unwanted: Unwanted) -> Bool {
  every path, _ in unwanted { not document.refers_to(path) }
}

// Whether files have only been taken out, each with all that it refers to.
spec fn is_pruned(before: Unwanted, after: Unwanted) -> Bool {
  (every path, document in after { before.has(path) and identical(before[path], document) })
    and (every path, document in before { after.has(path) or refers_to_none(document, after) })
}

fn Retirement.find_unwanted(
  edit self,
  situation: Situation,
  redirects: Redirects,
  renewed: Set<Text>,
  site: Site,
) -> Unwanted {
  claim every path, document in result {
    site.files.has(path)
      and is_widened(site.files[path], document, site, renewed)
      and may_go(situation, redirects, site, path)
  }

  var unwanted: Unwanted = Map()
  for path, document in site.files {
    match standing(situation, redirects, path, document) {
      :stays => {}
      :waits(delay) => @waiting[path] = delay
      :unwanted => unwanted[path] = with_pages(document, site, renewed)
    }
  }

  unwanted
}

fn Retirement.keep_for_site(edit self, site: Site, renewed: Set<Text>, edit unwanted: Unwanted) {
  claim is_pruned(old unwanted, unwanted)
  claim every path, document in site.files {
    (old unwanted).has(path) or spares_all(document, unwanted, site, renewed)
  }

  for path, document in site.files {
    invariant is_pruned(old unwanted, unwanted)
    invariant every done, theirs in site.files {
      _rest.has(done) or (old unwanted).has(done) or spares_all(theirs, unwanted, site, renewed)
    }

    if not unwanted.has(path) {
      @keep_for(path, with_pages(document, site, renewed), edit unwanted)
    }
  }
}

// The build's own version of a file, or its merge, may be held for now, and will need its files
// later.
fn Retirement.keep_for_build(
  edit self,
  built: Map<Text, Version>,
  site: Site,
  renewed: Set<Text>,
  edit unwanted: Unwanted,
) {
  claim is_pruned(old unwanted, unwanted)
  claim every _, version in built { spares_all(version.document, unwanted, site, renewed) }

  for path, version in built {
    @keep_for(path, with_pages(version.document, site, renewed), edit unwanted)
  }
}

fn Retirement.keep_conflicts(edit self, situation: Situation, edit unwanted: Unwanted) {
  claim is_pruned(old unwanted, unwanted)

  for path in unwanted.keys() {
    if situation.permit(path) is not none { continue }
    @conflicts.put(situation.conflict(path))
    _ = @waiting.swap_remove(path)
    @keep(path, edit unwanted)
  }
}

fn remove_all(situation: Situation, paths: [Text], edit site: Site) -> List<Permit> {
  claim result.size == paths.size and every index, path in paths { result[index].path == path }
  claim every path in paths { not site.files.has(path) }
  claim every path: Text {
    paths.has(path) or identical(site.files.get(path), (old site).files.get(path))
  }

  var removals = List<Permit>()
  for index, path in paths {
    invariant removals.size == index and every at in 0..index { removals[at].path == paths[at] }

    if site.obstacle_to_removal(path) is not none { panic("all that a kept file needs is kept") }
    site.remove(path)
    removals.push(situation.permit(path) else panic("the conflicts have been taken out"))
  }

  removals
}

// Files come down in the reverse of the order in which they'd go up. Returns those that can, in
// that order, which leaves out such files as two that need each other.
fn Retirement.rehearse(edit self, site: Site, unwanted: Unwanted) -> Set<Text> {
  if unwanted.is_empty() { return Set() }
  var rehearsal = copy site, removable = Set<Text>()
  for path in reverse Order(Site(), unwanted).sequence() {
    if rehearsal.obstacle_to_removal(path) is some(obstacle) {
      @waiting[path] = :blocked(obstacle)
      continue
    }

    rehearsal.remove(path)
    removable.add(path)
  }

  removable
}

fn Retirement.keep_all_but(edit self, removable: Set<Text>, edit unwanted: Unwanted) {
  claim is_pruned(old unwanted, unwanted)
  claim every path, _ in unwanted { removable.has(path) }

  paths = unwanted.keys()
  for index, path in paths {
    invariant is_pruned(old unwanted, unwanted)
    invariant every done in paths[..index] { removable.has(done) or not unwanted.has(done) }

    if not removable.has(path) { @keep(path, edit unwanted) }
  }
}

fn still_unwanted(paths: Set<Text>, unwanted: Unwanted) -> List<Text> {
  claim every path: Text { result.has(path) == (paths.has(path) and unwanted.has(path)) }

  paths.keys().filter(path => unwanted.has(path))
}

type Standing = stays | waits(Delay) | unwanted

fn standing(situation: Situation, redirects: Redirects, path: Str, document: Document) -> Standing {
  if situation.built.has(path) or redirects.wanted.has(path) { return :stays }
  if situation.skips.covers(path) { return :stays }
  if redirects.gone.has(path) { return :unwanted }

  is_clients_own = not situation.ledger.published.has(path)
  if is_clients_own or document.redirect is not none { return :stays }
  if kinds.is_page(path) { return :waits(:fate_unknown) }
  if situation.far_uses.assets_in_pages.get(path) is some(user) {
    :waits(:blocked(:needed_by(user)))
  } else {
    :unwanted
  }
}

// Takes a file out of `unwanted`, with all that it refers to.
fn Retirement.keep(edit self, path: Str, edit unwanted: Unwanted) {
  claim is_pruned(old unwanted, unwanted) and not unwanted.has(path)

  if unwanted.swap_remove(path) is some(document) { @keep_for(path, document, edit unwanted) }
}

// Takes all that the file at `path` refers to, however indirectly, out of `unwanted`.
fn Retirement.keep_for(edit self, path: Str, document: Document, edit unwanted: Unwanted) {
  claim is_pruned(old unwanted, unwanted) and refers_to_none(document, unwanted)

  var referrers: List<(Text, List<Text>)> = [(path, document.references())]
  while referrers.pop() is some((referrer, references)) {
    invariant every other, theirs in unwanted {
      (old unwanted).has(other) and identical((old unwanted)[other], theirs)
    }

    invariant every target, _ in unwanted {
      if is_called_for(target, document, old unwanted, unwanted) {
        referrers.any(entry => entry.1.has(target))
      }
    }

    decreases unwanted.size + referrers.size

    for index, reference in references {
      invariant every other, theirs in unwanted {
        (old unwanted).has(other) and identical((old unwanted)[other], theirs)
      }

      invariant every target, _ in unwanted {
        if is_called_for(target, document, old unwanted, unwanted) {
          referrers.any(entry => entry.1.has(target)) or references[index..].has(target)
        }
      }

      kept = unwanted.swap_remove(reference) else continue
      @waiting[reference] = :blocked(:needed_by(referrer))
      referrers.push((reference, kept.references()))
    }
  }
}

// Whether `document`, or a file that has been taken out so far, refers to `target`.
spec fn is_called_for(target: Text, document: Document, before: Unwanted, now: Unwanted) -> Bool {
  document.refers_to(target)
    or any path, kept in before { not now.has(path) and kept.refers_to(target) }
}
