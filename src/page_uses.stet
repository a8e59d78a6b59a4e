// A browser resolves a name in a script from the page that runs it, so "img/a.png" may mean
// shop/img/a.png. That can't be known from the script alone. The same goes for all that a page uses
// by way of its scripts, data and includes.
//
// Folders are named here by their paths on the host, since a <base> may be outside the site.
import ./address
import ./document { StartFolder, Document, Mention, add_mention }
import ./folders
import ./scan
import ./server_code

// Note every file's uses, then follow the chains, and then resolve each file's names.
pub type PageUses {
  top: Text,
  // Files and groups are numbered by their places here.
  files: Map<Text, File>,
  // The pages are grouped by the folders that they may mean a name from. This has the files that
  // each group's pages use directly.
  groups: Map<List<StartFolder>, Set<Int>> = Map(),
  groups_at: Map<StartFolder, List<Int>> = Map(),  // the groups that have each folder
  // For each name, which of those folders have a file of that name, or a folder that may show one.
  found_in: Map<Text, Set<StartFolder>> = Map(),
  // The same, less what's in `guesses`.
  unguessed: Map<Text, Set<StartFolder>> = Map(),
  // As in Situation.
  pub readonly guesses: Map<Text, Text> = Map(),
}

// What's known of a file, from all of its versions.
data File {
  included_by: Set<Text> = Set(),  // the files that plainly include it, and are live or may go live
  uses: Set<Int> = Set(),
  relative_uses: Set<Use> = Set(),  // what these lead to depends on the page
  used_by: List<Int> = [],          // the groups that use it, however indirectly, in order
  // the folders that have a page which runs it directly, at any depth
  run_in: Set<StartFolder> = Set(),
}

data Use { name: Text, is_included: Bool }

// `top` is the site's own folder.
pub fn PageUses.new(top: Str, files: Set<Text>) -> PageUses {
  PageUses { top, files: Map.of_pairs(files.map(path => (copy path, File {}))) }
}

// `is_withheld` is for the build's version of a skipped file.
pub fn PageUses.note_uses(edit self, path: Str, document: Document, is_withheld: Bool = false) {
  var uses = document.needs.keys().flat_map(name => @usable_files(name, is_included: false))
  for (name, mention) in names_in(path, document) {
    if not mention.may_be_used { continue }
    is_included = mention.is_included and mention.is_named_by_code(name)
    if document.mentions.has(name) { uses += @usable_files(name, is_included) }
    if mention.is_relative { @files[path].relative_uses.add(Use { name, is_included }) }
    if is_included and not is_withheld and @files.has(name) { @files[name].included_by.add(path) }
  }

  @files[path].uses.extend(uses)
  if uses.is_empty() or not is_visited(path) { return }
  above = folders_above(path).map(folder => StartFolder { folder: @top + folder })
  for used in uses {
    if may_run(path, @files.key_at(used)) { @files.value_at(used).run_in.extend(above) }
  }

  // A name may begin with ../, so it's tried from the folders further up too.
  var bases = above + [StartFolder { folder: @top }]
  if document.base_tag is some(base) {
    bases += folders_above(base.folder).map(folder => StartFolder { ..base, folder })
  }

  @groups.get_or_insert(bases, Set()).extend(uses)
}

// Pages in ASP and the like aren't redirected, but they use files as any page does.
fn is_visited(path: Str) -> Bool {
  address.is_page(path)
    or (server_code.delimiters(path) is not none and address.extension(path) != "inc")
}

// Returns a file's mentions, each also as a folder's name. For HTML, which may be included in
// another page, it adds each relative address by which it may have loaded a file.
fn names_in(path: Str, document: Document) -> List<(Text, Mention)> {
  var names =
    ["", "/"].flat_map(end => document.mentions.map((name, mention) => ("{name}{end}", mention)))
  if not address.is_page(path) { return names }
  for folder in folders_above("/{path}") {
    for need in document.needs {
      name = need.strip_prefix(folder[1..]) else continue
      names.push((name, Mention { is_relative: true }))
    }
  }

  names
}

// A server page may send a script or data to an HTML page.
fn may_run(page: Str, used: Str) -> Bool {
  address.is_page(page)
    and (not address.is_page(used)
      or (address.is_server_page(used) and not address.is_server_page(page)))
}

// Whether a page that names this file may come to use the names in it. An HTML page's name is
// nearly always a link.
fn is_usable(path: Str, is_included: Bool) -> Bool {
  scan.can_refer(path) and (is_included or address.page_kind(path) is none | some(:server))
}

fn PageUses.usable_files(self, name: Str, is_included: Bool) -> List<Int> {
  folders.meanings(name)
    .filter_map(path => @files.position(path))
    .filter(file => is_usable(@files.key_at(file), is_included))
}

// Works out which files each group of pages uses, however long the chain.
pub fn PageUses.follow_chains(edit self) {
  @index_names()
  for number in 0..@files.size {
    // Few names lead to another file in a chain, and each is tried for every group.
    useful = @files.value_at(number).relative_uses.filter(use => @may_be_usable(use))
    @files.value_at(number).relative_uses = useful
  }

  for group in 0..@groups.size {
    var reached = @groups.value_at(group).keys(), tried = Set<Use>()
    while reached.pop() is some(number) {
      if @files.value_at(number).used_by.last() == group { continue }
      @files.value_at(number).used_by.push(group)
      file = @files.value_at(number)
      for used in file.uses { reached.push(used) }
      for use in file.relative_uses {
        if not tried.add(use) { continue }
        for base in @groups.key_at(group) {
          if @found_in[use.name].has(base) {
            reached += @usable_files(@within(base, use.name), use.is_included)
          }
        }
      }
    }
  }
}

fn PageUses.index_names(edit self) {
  for group, bases in @groups.keys() {
    for base in bases { @groups_at.get_or_insert(base, []).push(group) }
  }

  paths = @files.keys()
  for name in paths + paths.filter_map(path => Text(try folders.folder_for(path))) {
    whole = @top + name
    for folder in folders_above(whole.trim_suffix("/")) {
      for base in [StartFolder { folder }, StartFolder { folder, is_on_site: false }] {
        if @groups_at.has(base) {
          @found_in.get_or_insert(whole.trim_prefix(folder), Set()).add(base)
        }
      }
    }
  }

  @unguessed = @found_in
}

fn PageUses.may_be_usable(self, use: Use) -> Bool {
  Use { name, is_included } = use
  found_in = @found_in.get(name) else return false
  if not folders.is_folder(name) { return is_usable(name, is_included) }
  found_in.any(base => not @usable_files(@within(base, name), is_included).is_empty())
}

// Returns the site's name for what's found in a folder.
fn PageUses.within(self, base: StartFolder, name: Str) -> Text {
  "{base.folder}{name}".trim_prefix(@top)
}

// Adds what the names in a file mean from each page that uses it.
pub fn PageUses.resolve(edit self, path: Str, edit document: Document) {
  if @files[path].used_by.is_empty() { return }
  names = names_in(path, document).filter(((name, _)) => @found_in.has(name))
  @add_mentions(path, names, edit document)
  @add_guesses(path, names, document)
}

fn PageUses.add_mentions(self, path: Str, names: [(Text, Mention)], edit document: Document) {
  file = @files[path]
  included_in = @including_folders(file)
  for (name, mention) in names {
    // What a page runs directly gets the benefit of more doubt. But HTML pages are left out, or a
    // script that says "index.html" would keep every section that runs it.
    for base in in_both(@found_in[name], file.run_in) {
      meant = @within(base, name)
      if @is_html(meant) { continue }
      add_mention(edit document.mentions, meant, Mention { is_on_site: mention.is_on_site })
    }

    if not mention.is_relative or leads_to_page(name) { continue }
    is_loaded = document.mentions.get(folder_of(path) + name)?.is_loaded == true
    bases = if address.is_page(path) {
      in_both(@found_in[name], included_in)
    } else {
      @used_from(file, @found_in[name])
    }

    for base in bases {
      is_on_site = mention.is_on_site and base.is_on_site
      add_mention(edit document.mentions, @within(base, name), Mention { is_on_site, is_loaded })
    }
  }
}

// A search index makes every page that it lists look used by every other. So a guess is noted once
// for the file that's meant, and not as a mention in each page that may mean it.
fn PageUses.add_guesses(edit self, path: Str, names: [(Text, Mention)], document: Document) {
  for (name, mention) in names {
    is_page = leads_to_page(name)
    matters = if is_page {
      mention.is_in_code and document.redirect is none
    } else {
      address.is_page(path)
    }

    if not mention.is_relative or not matters { continue }
    for base in @used_from(@files[path], @unguessed[name]) {
      meant = @within(base, name)
      if not is_page and (document.needs.has(meant) or document.mentions.has(meant)) { continue }
      for file in folders.meanings(meant) { @guesses[file] = path }
      @unguessed[name].swap_remove(base)
    }
  }
}

fn leads_to_page(name: Str) -> Bool { address.is_page(name) or folders.is_folder(name) }

// Returns those of `bases` that belong to a page which uses the file.
fn PageUses.used_from(self, file: File, bases: Set<StartFolder>) -> List<StartFolder> {
  if file.used_by.size < bases.size {
    return in_both(bases, Set.of(file.used_by.flat_map(group => copy @groups.key_at(group))))
  }

  bases.keys().filter(base => overlap(@groups_at[base], file.used_by))
}

// Whether two sorted lists have a number in common.
fn overlap(one: [Int], other: [Int]) -> Bool {
  (short, long) = if one.size < other.size { (one, other) } else { (other, one) }
  short.any(number => long.get(long.partition_point(each => each < number)) == number)
}

// Returns the folders of the pages that plainly include a file, however indirectly.
fn PageUses.including_folders(self, file: File) -> Set<StartFolder> {
  var includers = copy file.included_by, next = 0
  while next < includers.size {
    includer = copy includers.key_at(next)
    includers.add_all(@files[includer].included_by)
    next += 1
  }

  Set.of(includers
    .filter(path => is_visited(path))
    .map(page => StartFolder { folder: @top + folder_of(page) }))
}

fn PageUses.is_html(self, name: Str) -> Bool {
  folders.meanings(name).all(path => not @files.has(path) or address.page_kind(path) is some(:html))
}

// Keeps the first set's order, but only goes through the smaller. Either may have every folder.
fn in_both(first: Set<StartFolder>, second: Set<StartFolder>) -> List<StartFolder> {
  if first.size <= second.size { return first.filter(key => second.has(key)).into_list() }
  second.filter_map(key => first.position(key)).sorted().map(at => copy first.key_at(at))
}

fn folder_of(path: Str) -> Text { folders_above(path).last() else "" }

// Returns "a/" and "a/b/" for a/b/c.html, and "/" and "/a/" for /a/.
fn folders_above(path: Str) -> List<Text> {
  names = path.split('/').list()
  List.filled_by(names.size - 1, last => "{names[..=last].join("/")}/")
}
