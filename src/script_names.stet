// A browser resolves a name in a script from the page that runs it, so "img/a.png" may mean
// shop/img/a.png. That can't be known from the script alone.
import ./address
import ./document { Document, Mention, add_mention }
import ./folders

pub type ScriptNames {
  // For each script or data file, the folders that have a page which uses it, at any depth.
  used_in: Map<Text, Set<Text>> = Map(),
  // For each name, the folders that have a file of that name, or a folder that may show one.
  found_in: Map<Text, List<Text>> = Map(),
}

// HTML pages are left out, or a script that says "index.html" would keep every section that runs
// it.
pub fn ScriptNames.new(files: Set<Text>) -> ScriptNames {
  var names = ScriptNames {}
  for file in files {
    if address.page_kind(file) is some(:html) { continue }
    names.add(file)
    if folders.folder_for(file) is some(folder) { names.add(folder) }
  }

  names
}

fn ScriptNames.add(edit self, name: Str) {
  for folder in folders_above(name) {
    if folder != name {
      @found_in.get_or_insert(name.trim_prefix(folder), []).push(folder)
    }
  }
}

pub fn ScriptNames.note_uses(edit self, path: Str, document: Document) {
  if not address.is_page(path) { return }
  above = folders_above(path)
  names =
    document.needs.keys() + document.mentions.filter((_, mention) => mention.may_be_used).keys()
  for used in names.flat_map(name => folders.meanings(name)) {
    if may_run(path, used) { @used_in.get_or_insert(used, Set()).extend(above) }
  }
}

// A server page may send a script or data. But one that another mentions is nearly always a link.
fn may_run(page: Str, used: Str) -> Bool {
  not address.is_page(used) or (address.is_server_page(used) and not address.is_server_page(page))
}

// Adds what the names in a script mean from each page that was noted as using it.
pub fn ScriptNames.resolve(self, path: Str, edit script: Document) {
  used_in = @used_in.get(path) else return
  names =
    ["", "/"].flat_map(end => script.mentions.map((name, mention) => ("{name}{end}", mention)))
  for (name, mention) in names {
    for folder in @found_in.get(name) else continue {
      if used_in.has(folder) {
        add_mention(edit script.mentions, "{folder}{name}", Mention {
          is_on_site: mention.is_on_site,
        })
      }
    }
  }
}

// Returns "a/" and "a/b/" for a/b/c.html.
fn folders_above(path: Str) -> List<Text> {
  names = path.split('/').list()
  List.filled_by(names.size - 1, last => "{names[..=last].join("/")}/")
}
