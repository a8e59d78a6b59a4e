// The site as visitors find it, and the rules for changing one of its files.
import ./document { Document }

pub type Site { pub readonly files: Map<Text, Document> = Map(), dependents: Dependents = Map() }
  claim every path, document in @files { is_indexed(@dependents, path, document) }

// The files that need each file or redirect to it, and perhaps some that no longer do. It saves
// going through the whole site for every change.
type Dependents = Map<Text, Set<Text>>

spec fn lists(dependents: Dependents, target: Text, path: Text) -> Bool {
  dependents.has(target) and dependents[target].has(path)
}

spec fn is_indexed(dependents: Dependents, path: Text, document: Document) -> Bool {
  (every need in document.needs { lists(dependents, need, path) })
    and (if document.redirect is some(:to(page)) { lists(dependents, page, path) })
}

fn add_to_index(edit dependents: Dependents, path: Str, document: Document) {
  claim is_indexed(dependents, path, document)
  claim every target: Text, other: Text {
    if lists(old dependents, target, other) { lists(dependents, target, other) }
  }

  for need in document.needs {
    invariant every done in document.needs { _rest.has(done) or lists(dependents, done, path) }
    invariant every target: Text, other: Text {
      if lists(old dependents, target, other) { lists(dependents, target, other) }
    }

    dependents.get_or_insert(need, Set()).add(path)
  }

  if document.redirect is some(:to(page)) { dependents.get_or_insert(page, Set()).add(path) }
}

// Returns a site with these files, whatever is wrong with them.
pub fn Site.new(take files: Map<Text, Document> = Map()) -> Site {
  claim identical(result.files, old files)

  var dependents: Dependents = Map()
  for path, document in files { add_to_index(edit dependents, path, document) }

  Site { files, dependents }
}

// Why a file can't be changed yet. Each case names the other file that's in the way.
pub type Obstacle =
  | lacks(Text)            // it needs a file that isn't there
  | no_real_page(Text)     // it redirects to something that's missing, or is a redirect too
  | redirected_from(Text)  // it has to stay a real page for a redirect
  | needed_by(Text)

pub fn Site.has_real_page(self, path: Str) -> Bool {
  @files.get(path) is some(document) and document.redirect is none
}

// Returns a reason why `document` can't be put at `path` yet, or none if it can.
pub fn Site.obstacle_to_put(self, path: Str, document: Document) -> Obstacle? {
  claim (result is none) == @allows_put(path, document)

  for need in document.needs {
    if not @files.has(need) { return :lacks(need) }
  }

  if document.redirect is none { return none }
  if document.redirect is some(:to(page)) and (page == path or not @has_real_page(page)) {
    return :no_real_page(page)
  }

  // The redirects to anything else are broken already, and a circle of them couldn't be mended.
  if not @has_real_page(path) { return none }
  for other in try @dependents.get(path) {
    theirs = @files.get(other) else continue
    if other != path and theirs.redirects_to(path) { return :redirected_from(other) }
  }

  none
}

// Returns a reason why the file at `path` can't be removed yet, or none if it can.
pub fn Site.obstacle_to_removal(self, path: Str) -> Obstacle? {
  claim (result is none) == @allows_removal(path)

  for other in try @dependents.get(path) {
    theirs = @files.get(other) else continue
    if other == path { continue }
    if theirs.needs.has(path) { return :needed_by(other) }
    if theirs.redirects_to(path) { return :redirected_from(other) }
  }

  none
}

// Whether a visitor to `path` gets a file with no further hop.
pub spec fn Site.serves(self, path: Str) -> Bool {
  @files.has(path) and @files[path].redirect is none
}

pub spec fn Site.allows_put(self, path: Str, document: Document) -> Bool {
  (every need in document.needs { @files.has(need) })
    and (if document.redirect is some(:to(page)) { page != path and @serves(page) })
    and (if document.redirect is not none and @serves(path) {
      every other, theirs in @files { other == path or not theirs.redirects_to(path) }
    })
}

pub spec fn Site.allows_removal(self, path: Str) -> Bool {
  every other, theirs in @files {
    other == path or not (theirs.needs.has(path) or theirs.redirects_to(path))
  }
}

// The two harms, as a visitor meets them. The client can cause either, so the claims below don't
// suppose that the site is sound. They say that a change never adds a harm, and that the changed
// file has none.

spec fn Site.shows_without(self, page: Text, asset: Text) -> Bool {
  @files.get(page) is some(document) and document.needs.has(asset) and not @files.has(asset)
}

spec fn Site.misdirects(self, address: Text) -> Bool {
  :to(page) = @files.get(address)?.redirect else return false
  arrival = @files.get(page) else return true
  arrival.redirect is not none
}

pub fn Site.put(edit self, path: Str, take document: Document) {
  proved require @allows_put(path, document)
  claim every page: Text, asset: Text {
    if @shows_without(page, asset) { page != path and (old self).shows_without(page, asset) }
  }

  claim every address: Text {
    if @misdirects(address) { address != path and (old self).misdirects(address) }
  }

  claim @files.has(path) and identical(@files[path], old document)
  claim every other: Text {
    other == path or identical(@files.get(other), (old @files).get(other))
  }

  add_to_index(edit @dependents, path, document)
  @files[path] = document
}

pub fn Site.remove(edit self, path: Str) {
  proved require @allows_removal(path)
  claim every page: Text, asset: Text {
    if @shows_without(page, asset) { (old self).shows_without(page, asset) }
  }

  claim every address: Text {
    if @misdirects(address) { (old self).misdirects(address) }
  }

  claim not @files.has(path)
  claim every other: Text {
    other == path or identical(@files.get(other), (old @files).get(other))
  }

  _ = @files.swap_remove(path)
}
