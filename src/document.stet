// What publishing needs to know about a file's contents.
import codec
import sha256
import ./folders

// The names of the other files, and the folders, that a file refers to.
pub data Document {
  // What a browser loads in order to show it, such as images, styles, fonts and scripts.
  needs: Set<Text> = Set(),
  // Where a visitor can go from it.
  links: Set<Text> = Set(),
  // Names that may or may not be references, such as a string in a script. They keep a file from
  // being retired, but are never reported as broken.
  mentions: Map<Text, Mention> = Map(),
  redirect: Redirect? = none,
  base_tag: StartFolder? = none,  // only for HTML
}

// Where a page's relative addresses start from. `folder` is a whole path on the host, as in
// "/shop/", since a <base> may be outside the site.
pub data StartFolder { folder: Text, is_on_site: Bool = true }

// What's known of a mention, from all the places where its name is written.
pub data Mention {
  // An address on another site may be our CDN's, but it never holds a file.
  is_on_site: Bool = true,
  // It's written somewhere other than in a link.
  may_be_used: Bool = true,
  // It's a relative address, as it's read from the top of the site, so a page may mean another
  // file.
  is_relative: Bool = false,
  // A script or server code has it, which may be a script inside HTML.
  is_in_code: Bool = false,
  // It follows a word such as `include` or `fetch`, so it's no link.
  is_included: Bool = false,
  // A server page's tag loads it by a literal name.
  is_loaded: Bool = false,
}

// Whether code that has this name may mean a page here. Other sites have folders such as / and
// /blog/ too, and a CDN is asked for a file by its name.
pub fn Mention.is_named_by_code(self, name: Str) -> Bool {
  @is_in_code and (@is_on_site or not folders.is_folder(name))
}

pub fn add_mention(edit mentions: Map<Text, Mention>, name: Str, mention: Mention) {
  edit known = mentions.get_or_insert(name, mention)
  known = Mention {
    is_on_site: known.is_on_site or mention.is_on_site,
    may_be_used: known.may_be_used or mention.may_be_used,
    is_relative: known.is_relative or mention.is_relative,
    is_in_code: known.is_in_code or mention.is_in_code,
    is_included: known.is_included or mention.is_included,
    is_loaded: known.is_loaded or mention.is_loaded,
  }
}

pub type Redirect = to(Text) | off_site

// The file or folder on this site that it redirects to, if any.
pub fn Document.destination(self) -> Str? {
  if @redirect is some(:to(file)) { file } else { none }
}

pub fn Document.redirects_to(self, file: Str) -> Bool {
  @redirect is some(:to(page)) and page == file
}

// Whether a link or a mention has this name, other than in an address on another site.
pub fn Document.names_on_site(self, name: Str) -> Bool {
  @links.has(name) or @mentions.get(name)?.is_on_site == true
}

pub spec fn Document.refers_to(self, file: Text) -> Bool {
  @needs.has(file) or @links.has(file) or @mentions.has(file) or @redirect == :to(file)
}

// Every name that it refers to in any way.
pub fn Document.references(self) -> List<Text> {
  claim every file: Text { result.has(file) == @refers_to(file) }

  var files = @needs.keys() + @links.keys() + @mentions.keys()
  if @destination() is some(page) { files.push(page) }
  files
}

// One version of a file: the hash of its contents, and what those refer to.
pub data Version {
  hash: Text,
  document: Document,
  generated: List<u8>? = none,  // the contents, if they aren't in the build
}

pub fn hash_of(contents: [u8]) -> Text { codec.hex(sha256.sha256(contents)) }

// A link to /team means the folder team/, unless the site has a file that's called team.
pub fn Document.add_last_slashes(edit self, files: Set<Text>) {
  @needs = Set.of(@needs.map(name => full_name(name, files)))
  @links = Set.of(@links.map(name => full_name(name, files)))
  for name, mention in replace(edit @mentions, Map()) {
    add_mention(edit @mentions, full_name(name, files), mention)
  }

  if @destination() is some(name) { @redirect = :to(full_name(name, files)) }
}

fn full_name(name: Str, files: Set<Text>) -> Text {
  if files.has(name) or folders.is_folder(name) { return name }
  folder = "{name}/"
  if folders.find(folder, file => files.has(file)) is none { name } else { folder }
}
