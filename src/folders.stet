// Which page a folder shows.
//
// A reference names a file, as in "team/ann.html", or a folder, as in "team/". The top folder's
// name is empty. What a folder shows changes as its files come and go, so references keep their
// names, and each use of one asks about the files that matter to it.

// A folder shows the first of these that it has.
const index_pages: [Str] = ["index.html", "index.htm", "index.php"]

pub fn is_folder(name: Str) -> Bool { name.is_empty() or name.ends_with("/") }

// Returns "a/b/" for a/b/c.html.
pub fn containing(file: Str) -> Str { file.trim_suffix(file.cut_last('/').1 else file) }

// Returns "a/" and "a/b/" for a/b/c.html, and "/" and "/a/" for /a/.
pub fn above(path: Str) -> List<Text> {
  names = path.split('/').list()
  List.filled_by(names.size - 1, last => "{names[..=last].join("/")}/")
}

// Returns the folder that could show this file, if it's an index page.
pub fn folder_for(file: Str) -> Str? {
  name = file.cut_last('/').1 else file
  if index_pages.has(name) { file.trim_suffix(name) } else { none }
}

// The files that a host tries for a name, in order.
pub spec fn tried_for(name: Str) -> [Text] {
  claim not result.is_empty()

  if is_folder(name) { ["{name}index.html", "{name}index.htm", "{name}index.php"] } else { [name] }
}

// Returns the files that a name may lead to.
pub fn meanings(name: Str) -> List<Text> {
  claim result == tried_for(name)

  if is_folder(name) { index_pages.map(page => "{name}{page}") } else { [name] }
}

// Returns the file that a name leads to, among those that exist.
pub fn find(name: Str, exists: fn(Str) -> Bool) -> Text? {
  meanings(name).first_where(file => exists(file))
}

// The same, but a folder that has no page is taken to lack its index.html.
pub fn file_for(name: Str, exists: fn(Str) -> Bool) -> Text {
  find(name, exists) else meanings(name)[0]
}
