// The site as visitors find it, and the rules for changing one of its files.
import ./document { Document }
import ./folders

pub type Site { pub readonly files: Map<Text, Document> = Map(), dependents: Dependents = Map() }
  claim every path, document in @files { is_indexed(@dependents, path, document) }

// The files that may need each file or redirect to it, and perhaps some that no longer do. It saves
// going through the whole site for every change.
type Dependents = Map<Text, Set<Dependent>>

// A file, and the name by which it refers to the other.
data Dependent { path: Text, name: Text }

spec fn lists(dependents: Dependents, path: Text, name: Text) -> Bool {
  every target in folders.tried_for(name) {
    has_entry(dependents, target, Dependent { path, name })
  }
}

spec fn has_entry(dependents: Dependents, target: Text, entry: Dependent) -> Bool {
  dependents.has(target) and dependents[target].has(entry)
}

spec fn is_indexed(dependents: Dependents, path: Text, document: Document) -> Bool {
  (every need in document.needs { lists(dependents, path, need) })
    and (if document.redirect is some(:to(page)) { lists(dependents, path, page) })
}

fn add_to_index(edit dependents: Dependents, path: Str, document: Document) {
  claim is_indexed(dependents, path, document)
  claim every other: Text, name: Text {
    if lists(old dependents, other, name) { lists(dependents, other, name) }
  }

  for need in document.needs { add_dependent(edit dependents, path, need) }

  if document.redirect is some(:to(page)) { add_dependent(edit dependents, path, page) }
}

fn add_dependent(edit dependents: Dependents, path: Str, name: Str) {
  claim lists(dependents, path, name)
  claim every other: Text, theirs: Text {
    if lists(old dependents, other, theirs) { lists(dependents, other, theirs) }
  }

  targets = folders.meanings(name)
  for index, target in targets {
    invariant every done in targets[..index] {
      has_entry(dependents, done, Dependent { path, name })
    }

    invariant every file: Text, entry: Dependent {
      if has_entry(old dependents, file, entry) { has_entry(dependents, file, entry) }
    }

    dependents.get_or_insert(target, Set()).add(Dependent { path, name })
  }
}

// Returns a site with these files, whatever is wrong with them.
pub fn Site.new(take files: Map<Text, Document> = Map()) -> Site {
  claim identical(result.files, old files)

  var dependents: Dependents = Map()
  for path, document in files { add_to_index(edit dependents, path, document) }

  Site { files, dependents }
}

// Why a file can't be changed yet. Each case names the other file or folder that's in the way.
pub type Obstacle =
  | lacks(Text)            // it needs a file that isn't there
  | no_real_page(Text)     // it redirects to something that's missing, or is a redirect too
  | redirected_from(Text)  // it has to stay a real page for a redirect
  | needed_by(Text)

pub fn Site.file_for(self, name: Str) -> Text {
  claim result == @shown(name)

  folders.file_for(name, file => @files.has(file))
}

fn Site.file_after_put(self, name: Str, path: Str) -> Text {
  claim result == @shown_with(name, path)

  folders.file_for(name, file => file == path or @files.has(file))
}

fn Site.file_after_removal(self, name: Str, path: Str) -> Text? {
  claim result == @shown_without(name, path)

  folders.find(name, file => file != path and @files.has(file))
}

// The file that a visitor gets for a name, or else the one that's missing.
pub spec fn Site.shown(self, name: Str) -> Text {
  claim folders.tried_for(name).has(result)

  folders.tried_for(name).first_where(file => @files.has(file))
    else folders.tried_for(name).first()
    else name
}

// The same, if there were a file at `path`.
pub spec fn Site.shown_with(self, name: Str, path: Str) -> Text {
  claim folders.tried_for(name).has(result)
  claim result == path or result == @shown(name)
  claim if @files.has(@shown(name)) { result == path or @files.has(result) }

  folders.tried_for(name).first_where(file => file == path or @files.has(file))
    else folders.tried_for(name).first()
    else name
}

// The file that a visitor would get if there were none at `path`, if any.
spec fn Site.shown_without(self, name: Str, path: Str) -> Text? {
  claim if result is some(file) { file != path and @files.has(file) }
  claim if @files.has(@shown(name)) and @shown(name) != path { result == @shown(name) }

  folders.tried_for(name).first_where(file => file != path and @files.has(file))
}

pub fn Site.reaches_file(self, name: Str) -> Bool { @files.has(@file_for(name)) }

pub fn Site.reaches_real_page(self, name: Str) -> Bool { @has_real_page(@file_for(name)) }

fn Site.has_real_page(self, path: Str) -> Bool {
  @files.get(path) is some(document) and document.redirect is none
}

// Returns a reason why `document` can't be put at `path` yet, or none if it can.
pub fn Site.obstacle_to_put(self, path: Str, document: Document) -> Obstacle? {
  claim (result is none) == @allows_put(path, document)

  for need in document.needs {
    file = @file_after_put(need, path)
    if file != path and not @files.has(file) { return :lacks(need) }
  }

  if document.redirect is none { return none }
  if document.redirect is some(:to(name)) {
    page = @file_after_put(name, path)
    if page == path or not @has_real_page(page) { return :no_real_page(name) }
  }

  prove every other, theirs in @files {
    if theirs.redirect is some(:to(name)) and @shown_with(name, path) == path {
      has_entry(@dependents, path, Dependent { path: other, name })
    }
  }

  dependents = try @dependents.get(path)
  for dependent in dependents {
    invariant every other, theirs in @files {
      if other != path and theirs.redirect is some(:to(name)) and @serves(@shown(name)) {
        @shown_with(name, path) != path or _rest.has(Dependent { path: other, name })
      }
    }

    Dependent { path: other, name } = dependent
    theirs = @files.get(other) else continue
    if other == path or not theirs.redirects_to(name) { continue }

    // Any other redirects are broken already, and a circle of them couldn't be mended.
    if @reaches_real_page(name) and @file_after_put(name, path) == path {
      return :redirected_from(other)
    }
  }

  none
}

// Returns a reason why the file at `path` can't be removed yet, or none if it can.
pub fn Site.obstacle_to_removal(self, path: Str) -> Obstacle? {
  claim (result is none) == @allows_removal(path)

  prove every other, theirs in @files {
    every name in theirs.needs {
      if @shown(name) == path {
        has_entry(@dependents, path, Dependent { path: other, name })
      }
    }
  }

  prove every other, theirs in @files {
    if theirs.redirect is some(:to(name)) and @shown(name) == path {
      has_entry(@dependents, path, Dependent { path: other, name })
    }
  }

  dependents = try @dependents.get(path)
  for dependent in dependents {
    Dependent { path: other, name } = dependent
    theirs = @files.get(other) else continue
    if other == path or @file_for(name) != path { continue }
    successor = @file_after_removal(name, path)
    if theirs.needs.has(name) and successor is none { return :needed_by(other) }
    if theirs.redirects_to(name) and not (successor is some(page) and @has_real_page(page)) {
      return :redirected_from(other)
    }
  }

  none
}

// Whether a visitor to `path` gets a file with no further hop.
pub spec fn Site.serves(self, path: Str) -> Bool {
  @files.has(path) and @files[path].redirect is none
}

pub spec fn Site.allows_put(self, path: Str, document: Document) -> Bool {
  (every need in document.needs {
    @shown_with(need, path) == path or @files.has(@shown_with(need, path))
  })
    and (if document.redirect is some(:to(name)) {
      @shown_with(name, path) != path and @serves(@shown_with(name, path))
    })
    and (if document.redirect is not none {
      every other, theirs in @files {
        if other != path and theirs.redirect is some(:to(name)) and @serves(@shown(name)) {
          @shown_with(name, path) != path
        }
      }
    })
}

pub spec fn Site.allows_removal(self, path: Str) -> Bool {
  every other, theirs in @files {
    other == path
      or ((every need in theirs.needs {
        if @shown(need) == path { @shown_without(need, path) is not none }
      })
        and (if theirs.redirect is some(:to(name)) and @shown(name) == path {
          @shown_without(name, path) is some(page) and @serves(page)
        }))
  }
}

// The two harms, as a visitor meets them. The client can cause either, so the claims below don't
// suppose that the site is sound. They say that a change never adds a harm, and that the changed
// file has none.

spec fn Site.shows_without(self, page: Text, asset: Text) -> Bool {
  @files.get(page) is some(document) and document.needs.has(asset) and not @files.has(@shown(asset))
}

spec fn Site.misdirects(self, address: Text) -> Bool {
  :to(page) = @files.get(address)?.redirect else return false
  arrival = @files.get(@shown(page)) else return true
  arrival.redirect is not none
}

pub fn Site.put(edit self, path: Str, take document: Document) {
  proved require @allows_put(path, document)
  claim every page: Text, asset: Text {
    if @shows_without(page, asset) { page != path and (old self).shows_without(page, asset) }
  }

  claim every address: Text {
    if @misdirects(address) { address != path and (old self).misdirects(address) }
  }

  claim @files.has(path) and identical(@files[path], old document)
  claim every other: Text {
    other == path or identical(@files.get(other), (old @files).get(other))
  }

  add_to_index(edit @dependents, path, document)
  @files[path] = document
  prove every name: Text { @shown(name) == (old self).shown_with(name, path) }
}

pub fn Site.remove(edit self, path: Str) {
  proved require @allows_removal(path)
  claim every page: Text, asset: Text {
    if @shows_without(page, asset) { (old self).shows_without(page, asset) }
  }

  claim every address: Text {
    if @misdirects(address) { (old self).misdirects(address) }
  }

  claim not @files.has(path)
  claim every other: Text {
    other == path or identical(@files.get(other), (old @files).get(other))
  }

  _ = @files.swap_remove(path)
  prove every name: Text {
    if (old self).shown_without(name, path) is some(file) { @shown(name) == file }
  }
}
