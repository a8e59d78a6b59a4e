// Works out what the names in a file mean from the pages that use it.
//
// A browser resolves a name in a script from the page that runs it, so "img/a.png" may mean
// shop/img/a.png. That can't be known from the script alone. The same goes for data and includes.
import ./address
import ./chains { Chains, Source }
import ./document { Document, Mention, StartFolder, add_mention }
import ./folders
import ./use_table { UseTable }

pub type PageUses {
  paths: read Set<Text>,
  chains: Chains,
  // The index's folders for each name, less what's in `guesses`.
  unguessed: Map<Text, Set<StartFolder>>,
  // As in Situation.
  pub readonly guesses: Map<Text, Text> = Map(),
}

// `top` is the site's own folder, and `paths` has every file that a name could mean.
pub fn PageUses.new(top: Str, paths: Set<Text>, sources: [Source]) -> PageUses {
  from paths

  chains = chains.follow(top, paths, sources)
  PageUses { paths, unguessed: chains.index.found_in, chains }
}

// Adds what the names in a file mean from each page that uses it.
pub fn PageUses.resolve(edit self, path: Str, edit document: Document) {
  file = @paths.position(path) else panic("every file is numbered")
  if not @chains.used_from.has(file) { return }
  names = chains.names_in(path, document).filter(((name, _)) => @chains.index.found_in.has(name))
  for (name, mention) in names {
    @mention_as_run(file, name, mention, edit document)
    if mention.is_relative and not leads_to_page(name) {
      @mention_asset(file, name, mention, edit document)
    }
  }

  @add_guesses(file, names, document)
}

// What a page runs directly gets the benefit of more doubt, so any of its names is tried.
fn PageUses.mention_as_run(self, file: Int, name: Str, mention: Mention, edit document: Document) {
  for start in @chains.run_from.among(file, @chains.index.found_in[name]) {
    meant = @chains.index.meaning(name, start)

    // HTML pages are left out, or a script that says "index.html" would keep every section that
    // runs it.
    if @is_html(meant) { continue }
    add_mention(edit document.mentions, meant, Mention { is_on_site: mention.is_on_site })
  }
}

// An asset is a file that isn't a page. A page's assets are only tried from the pages that plainly
// include it, since any other use of it may be just a link.
fn PageUses.mention_asset(self, file: Int, name: Str, mention: Mention, edit document: Document) {
  path = @paths.key_at(file)
  is_loaded = document.mentions.get(folders.containing(path) + name)?.is_loaded == true
  users: read UseTable = if address.is_page(path) {
    @chains.included_from
  } else {
    @chains.used_from
  }

  for start in users.among(file, @chains.index.found_in[name]) {
    meant = @chains.index.meaning(name, start)
    is_on_site = mention.is_on_site and start.is_on_site
    add_mention(edit document.mentions, meant, Mention { is_on_site, is_loaded })
  }
}

// A search index makes every page that it lists look used by every other. So a guess is noted once
// for the file that's meant, and not as a mention in each page that may mean it.
fn PageUses.add_guesses(edit self, file: Int, names: [(Text, Mention)], document: Document) {
  path = @paths.key_at(file)
  for (name, mention) in names {
    is_page = leads_to_page(name)
    matters = if is_page {
      mention.is_in_code and document.redirect is none
    } else {
      address.is_page(path)
    }

    if not mention.is_relative or not matters { continue }
    for start in @chains.used_from.among(file, @unguessed[name]) {
      meant = @chains.index.meaning(name, start)
      if not is_page and (document.needs.has(meant) or document.mentions.has(meant)) { continue }
      for guess in folders.meanings(meant) { @guesses[guess] = path }
      @unguessed[name].swap_remove(start)
    }
  }
}

fn leads_to_page(name: Str) -> Bool { address.is_page(name) or folders.is_folder(name) }

fn PageUses.is_html(self, name: Str) -> Bool {
  folders.meanings(name).all(path => not @paths.has(path) or address.page_kind(path) is some(:html))
}
