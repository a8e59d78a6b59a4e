// Follows each page through its scripts, data and includes, to find the folders that each file is
// used from.
import ./document { Document, Mention, StartFolder }
import ./folders
import ./kinds
import ./name_index { NameIndex }
import ./scan
import ./use_table { UseTable }

// What one version of a file refers to. `is_withheld` is for the build's version of a skipped file.
pub data Source { path: Str, document: read Document, is_withheld: Bool = false }

// Each table has the folders of the pages that use a file in one way.
pub data Chains {
  // Directly, as a script or data. The folders above those pages count too.
  run_from: UseTable,
  // By plain includes, however many, in versions that are live or may go live.
  included_from: UseTable,
  // In any way, however long the chain. The folders above count too, and so does a <base>.
  used_from: UseTable,
  index: NameIndex,
}

// `top` is the site's own folder. Files are numbered by their places in `paths`.
pub fn follow(top: Str, paths: Set<Text>, sources: [Source]) -> Chains {
  var graph = Graph { paths, files: List.filled(paths.size, FileUses {}) }
  for source in sources { graph.add(source) }

  starts = Set.of(graph.pages.keys().flat_map(place => place.all_folders(top)))
  index = NameIndex(top, paths.keys(), starts)
  Chains {
    run_from: graph.run_from(top),
    included_from: graph.included_from(top),
    used_from: graph.used_from(top, index),
    index,
  }
}

// The first step from each file, and from the pages in each place.
type Graph { paths: read Set<Text>, files: List<FileUses>, pages: Map<Place, PlaceUses> = Map() }

// What any version of a file uses.
data FileUses {
  used: Set<Int> = Set(),
  included: Set<Int> = Set(),
  relative: Set<Use> = Set(),  // what these lead to depends on the page
}

data Use { name: Text, is_included: Bool }

// Pages in the same place mean the same by any name, so they're followed together.
data Place { folder: Text, base_tag: StartFolder? }

data PlaceUses { run: Set<Int> = Set(), included: Set<Int> = Set(), used: Set<Int> = Set() }

fn Place.folders_below_top(self, top: Str) -> List<StartFolder> {
  folders.above(@folder).map(folder => StartFolder { folder: top + folder })
}

// A name may begin with ../, so it's tried from the folders further up too.
fn Place.all_folders(self, top: Str) -> List<StartFolder> {
  own = @folders_below_top(top) + [StartFolder { folder: top }]
  base_tag = @base_tag else return own
  own + folders.above(base_tag.folder).map(folder => StartFolder { ..base_tag, folder })
}

fn Graph.add(edit self, source: Source) {
  Source { path, document, is_withheld } = source
  number = @paths.position(path) else panic("every file is numbered")
  var used = document.needs.keys().flat_map(name => @usable_files(name, is_included: false))
  var included = List<Int>()
  for (name, mention) in names_in(path, document) {
    if not mention.may_be_used { continue }
    is_included = mention.is_included and mention.is_named_by_code(name)
    if document.mentions.has(name) { used += @usable_files(name, is_included) }
    if mention.is_relative { @files[number].relative.add(Use { name, is_included }) }
    if is_included and not is_withheld and @paths.position(name) is some(file) {
      included.push(file)
    }
  }

  @files[number].used.extend(used)
  @files[number].included.extend(included)
  if used.is_empty() or not kinds.is_visited(path) { return }

  run = used.filter(file => may_run(path, @paths.key_at(file)))
  place = Place { folder: folders.containing(path), base_tag: document.base_tag }
  edit pages = @pages.get_or_insert(place, PlaceUses {})
  pages.run.extend(run)
  pages.included.extend(included)
  pages.used.extend(used)
}

fn Graph.run_from(self, top: Str) -> UseTable {
  var found = UseTable(@paths.size)
  for place, first in @pages {
    found.add_group(place.folders_below_top(top), first.run.keys(), (_, edit _) => {})
  }

  found
}

fn Graph.included_from(self, top: Str) -> UseTable {
  var found = UseTable(@paths.size)
  for place, first in @pages {
    own_folder = StartFolder { folder: top + place.folder }
    found.add_group([own_folder], first.included.keys(), (file, edit next) => {
      for included in @files[file].included { next.push(included) }
    })
  }

  found
}

fn Graph.used_from(self, top: Str, index: NameIndex) -> UseTable {
  // Few names lead to another file in a chain, and each is tried from every place.
  relative = @files.map(file => file.relative.filter(use => @may_be_usable(use, index)))

  var found = UseTable(@paths.size)
  for place, first in @pages {
    starts = place.all_folders(top)
    var tried = Set<Use>()
    found.add_group(starts, first.used.keys(), (file, edit next) => {
      for used in @files[file].used { next.push(used) }
      for use in relative[file] {
        if not tried.add(use) { continue }
        for start in starts {
          if not index.found_in[use.name].has(start) { continue }
          next += @usable_files(index.meaning(use.name, start), use.is_included)
        }
      }
    })
  }

  found
}

fn Graph.usable_files(self, name: Str, is_included: Bool) -> List<Int> {
  folders.meanings(name)
    .filter_map(path => @paths.position(path))
    .filter(file => is_usable(@paths.key_at(file), is_included))
}

fn Graph.may_be_usable(self, use: Use, index: NameIndex) -> Bool {
  Use { name, is_included } = use
  starts = index.found_in.get(name) else return false
  if not folders.is_folder(name) { return is_usable(name, is_included) }
  starts.any(start => not @usable_files(index.meaning(name, start), is_included).is_empty())
}

// Returns a file's mentions, each also as a folder's name. For HTML, which may be included in
// another page, it adds each relative address by which it may have loaded a file.
pub fn names_in(path: Str, document: Document) -> List<(Text, Mention)> {
  var names =
    ["", "/"].flat_map(end => document.mentions.map((name, mention) => ("{name}{end}", mention)))
  if not kinds.is_page(path) { return names }
  for folder in folders.above("/{path}") {
    for need in document.needs {
      name = need.strip_prefix(folder[1..]) else continue
      names.push((name, Mention { is_relative: true }))
    }
  }

  names
}

// A server page may send a script or data to an HTML page.
fn may_run(page: Str, used: Str) -> Bool {
  kinds.is_page(page)
    and (not kinds.is_page(used) or (kinds.is_server_page(used) and not kinds.is_server_page(page)))
}

// Whether a page that names this file may come to use the names in it. An HTML page's name is
// nearly always a link.
fn is_usable(path: Str, is_included: Bool) -> Bool {
  scan.can_refer(path) and (is_included or kinds.of(path) is not (:html | :xhtml))
}
