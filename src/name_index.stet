// Which folders a relative name leads anywhere from. It saves trying every name from every page.
import ./document { StartFolder }
import ./folders

pub type NameIndex {
  top: Text,
  // For each name, the folders that have a file of that name, or a folder that may show one.
  pub readonly found_in: Map<Text, Set<StartFolder>> = Map(),
}

// `top` is the site's own folder. Only the folders in `starts` are indexed.
pub fn NameIndex.new(top: Str, paths: [Text], starts: Set<StartFolder>) -> NameIndex {
  var index = NameIndex { top }
  for name in paths + paths.filter_map(path => Text(try folders.folder_for(path))) {
    whole = top + name
    for folder in folders.above(whole.trim_suffix("/")) {
      for start in [StartFolder { folder }, StartFolder { folder, is_on_site: false }] {
        if starts.has(start) {
          index.found_in.get_or_insert(whole.trim_prefix(folder), Set()).add(start)
        }
      }
    }
  }

  index
}

// Returns the site's name for what's found in a folder.
pub fn NameIndex.meaning(self, name: Str, start: StartFolder) -> Text {
  "{start.folder}{name}".trim_prefix(@top)
}
