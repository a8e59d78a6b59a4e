// Works out what the names in a file mean from the pages that use it.
//
// A browser resolves a name in a script from the page that runs it, so "img/a.png" may mean
// shop/img/a.png. That can't be known from the script alone. The same goes for data and includes.
//
// An asset is any file that isn't a page.
import ./chains { Chains, Source }
import ./document { Document, Mention, StartFolder, add_mention }
import ./folders
import ./kinds
import ./use_table { UseTable }

// What a name may mean from another page is usually added to its file's mentions. These two kinds
// are too doubtful to hold a file or order the uploads, as a mention does. They're noted once for
// the file that's meant, since a search index makes every page that it lists look used by every
// other.
pub data FarUses {
  // The pages that code may name. They aren't taken to have been renamed.
  pages_in_code: Set<Text> = Set(),
  // The assets that a page may load, each with such a page. They aren't retired.
  assets_in_pages: Map<Text, Text> = Map(),
}

pub type PageUses {
  paths: read Set<Text>,
  chains: Chains,
  pub readonly far: FarUses = FarUses {},
  // For each name, the folders where what it leads to isn't in `far` yet.
  unnoted: Map<Text, Set<StartFolder>>,
}

// `top` is the site's own folder, and `paths` has every file that a name could mean.
pub fn PageUses.new(top: Str, paths: Set<Text>, sources: [Source]) -> PageUses {
  from paths

  chains = chains.follow(top, paths, sources)
  PageUses { paths, unnoted: chains.index.found_in, chains }
}

// Adds what the names in a file mean from each page that uses it.
pub fn PageUses.resolve(edit self, path: Str, edit document: Document) {
  file = @paths.position(path) else panic("every file is numbered")
  if not @chains.used_from.has(file) { return }
  names = chains.names_in(path, document).filter(((name, _)) => @chains.index.found_in.has(name))
  for (name, mention) in names {
    @mention_as_run(file, name, mention, edit document)
    if mention.is_relative and is_asset(name) { @mention_asset(file, name, mention, edit document) }
  }

  for (name, mention) in names {
    if not mention.is_relative { continue }
    if is_asset(name) {
      if kinds.is_page(path) { @note_far_asset(file, name, document) }
    } else if mention.is_in_code and document.redirect is none {
      @note_far_page(file, name)
    }
  }
}

fn is_asset(name: Str) -> Bool { not kinds.is_page(name) and not folders.is_folder(name) }

// What a page runs directly gets the benefit of more doubt, so any of its names is tried.
fn PageUses.mention_as_run(self, file: Int, name: Str, mention: Mention, edit document: Document) {
  for start in @chains.run_from.among(file, @chains.index.found_in[name]) {
    meant = @chains.index.meaning(name, start)
    if @leads_only_to_html(meant) { continue }
    add_mention(edit document.mentions, meant, Mention { is_on_site: mention.is_on_site })
  }
}

// These names are left out, or a script that says "index.html" would keep every section that runs
// it. That's no reason to leave out XHTML, which is never an index page. An index.php stays in too,
// since it may be what the script calls.
fn PageUses.leads_only_to_html(self, name: Str) -> Bool {
  folders.meanings(name).all(path => not @paths.has(path) or kinds.of(path) is :html)
}

// A page's assets are only tried from the pages that plainly include it, since any other use of it
// may be just a link.
fn PageUses.mention_asset(self, file: Int, name: Str, mention: Mention, edit document: Document) {
  path = @paths.key_at(file)
  is_loaded = document.mentions.get(folders.containing(path) + name)?.is_loaded == true
  users: read UseTable = if kinds.is_page(path) { @chains.included_from } else { @chains.used_from }

  for start in users.among(file, @chains.index.found_in[name]) {
    meant = @chains.index.meaning(name, start)
    is_on_site = mention.is_on_site and start.is_on_site
    add_mention(edit document.mentions, meant, Mention { is_on_site, is_loaded })
  }
}

fn PageUses.note_far_asset(edit self, file: Int, name: Str, document: Document) {
  for start in @chains.used_from.among(file, @unnoted[name]) {
    meant = @chains.index.meaning(name, start)
    if document.needs.has(meant) or document.mentions.has(meant) { continue }
    @far.assets_in_pages[meant] = @paths.key_at(file)
    @unnoted[name].swap_remove(start)
  }
}

fn PageUses.note_far_page(edit self, file: Int, name: Str) {
  for start in @chains.used_from.among(file, @unnoted[name]) {
    @far.pages_in_code.extend(folders.meanings(@chains.index.meaning(name, start)))
    @unnoted[name].swap_remove(start)
  }
}
