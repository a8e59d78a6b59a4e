// Reads a file for the other files that it refers to.
import html
import extra/mime
import ./address { Home, Location }
import ./css
import ./document { StartFolder, Document, Mention, add_mention }
import ./kinds
import ./mentions { Reading }
import ./server_code
import ./xml_markup

// Returns what the file at `path` refers to. References to itself are left out.
pub fn scan(home: Home, path: Str, contents: [u8]) -> Document {
  claim terminates

  var scanner = Scanner { home, path, base: home.location_of(path) }
  match format_of(path) {
    :markup => scanner.read_page(mime.decode_web_page_lossy(contents, ""))
    :xml_markup => {
      scanner.is_xml = true
      scanner.read_page(xml_markup.as_html(mime.decode_web_page_lossy(contents, "")))
    }
    :stylesheet =>
      scanner.read_css(mime.decode_web_page_lossy(contents, css.content_type(contents)))
    :code => scanner.read_code(mime.decode_web_page_lossy(contents, ""))
    :data => scanner.read_mentions(mime.decode_web_page_lossy(contents, ""), :data)
    :opaque => return scanner.found
  }

  // The host may tell browsers that a file is UTF-8, whatever it looks like. Only a byte-order mark
  // outranks that.
  is_utf16 = contents.be16(0) is some(0xfeff | 0xfffe)
  if not is_utf16 and contents.utf8() is none {
    reading: Reading = if format_of(path) is :code { :code } else { :data }
    for href, found in mentions.addresses(home, contents.utf8_lossy(), reading) {
      may_be_used = not href.is_ascii()  // The first reading has told the others from links.
      scanner.add_name(href, Mention { ..found, may_be_used })
    }
  }

  scanner.found
}

// Whether a file of this name can refer to others.
pub fn can_refer(path: Str) -> Bool { format_of(path) is not :opaque }

type Format = markup | xml_markup | stylesheet | code | data | opaque

fn format_of(path: Str) -> Format {
  // A page that wasn't read would go up without its images.
  claim if kinds.is_page(path) {
    if kinds.is_server_page(path) { result is :code } else { result is :markup | :xml_markup }
  }

  match kinds.of(path) {
    :html => :markup
    :xhtml | :svg => :xml_markup
    :stylesheet => :stylesheet
    :script | :server_code(_, _) => :code
    :data => :data
    :opaque => :opaque
  }
}

type Role = need | link | mention

// What an attribute's value is.
type Value = address(Role) | image_candidates | style | already_read | other

table value_of(tag: Str, attribute: Str) -> Value {
  "a" or "area"                     | "href" or "xlink:href"    => :address(:link)
  "iframe" or "frame"               | "src"                     => :address(:link)
  "base" or "link"                  | "href"                    => :already_read
  "form"                            | "action"                  => :address(:mention)
  "image" or "use" or "feimage"     | "href" or "xlink:href"    => :address(:need)
  "script"                          | "href" or "xlink:href"    => :address(:need)
  "object"                          | "data"                    => :address(:need)
  "img" or "source"                 | "data-src"                => :address(:need)
  "img" or "source"                 | "data-srcset"             => :image_candidates
  "body" or "table" or "td" or "th" | "background"              => :address(:need)
  _                                 | "src" or "poster"         => :address(:need)
  _                                 | "srcset" or "imagesrcset" => :image_candidates
  _                                 | "style"                   => :style
  _                                 | _                         => :other
}

const loaded_relations: List<Text> = [
  "stylesheet", "icon", "apple-touch-icon", "apple-touch-icon-precomposed", "mask-icon", "manifest",
  "preload", "modulepreload",
]

type Scanner {
  home: Home,
  path: Str,
  base: Location,
  is_xml: Bool = false,
  has_base_tag: Bool = false,
  inert_depth: Int = 0,  // how many <noscript> and <template> elements are open
  inline_frames: List<Text> = [],
  found: Document = Document {},
  // Only for a server page: whether each address is only ever a link's.
  is_link: Map<Text, Bool>? = none,
}

fn Scanner.add(edit self, role: Role, href: Str, mention: Mention = Mention {}) {
  if href.is_blank() or href.trim().starts_with("#") { return }
  if edit @is_link is some(is_link) {
    edit so_far = is_link.get_or_insert(literal_path(href), true)
    so_far = so_far and role is :link
  }

  location = @base.follow(href) else return
  (file, sure_role, is_on_site) = match @home.target(location) {
    :file(name) => (name, role, mention.is_on_site)
    :perhaps(name) => (name, Role.mention, false)
    :outside => return
  }

  if file == @path { return }
  match sure_role {
    :need => @found.needs.put(file)
    :link => @found.links.put(file)
    :mention => {
      may_be_used = mention.may_be_used and role is not :link
      add_mention(edit @found.mentions, file, Mention { ..mention, is_on_site, may_be_used })
    }
  }
}

// Returns what an address has after any of the server's code, and before any query.
fn literal_path(href: Str) -> Str {
  path = href.cut('#').0.cut('?').0
  (path.cut_last_text(server_code.unknown_output).1 else path).trim()
}

fn Scanner.read_css(edit self, contents: [u8]) {
  for href in css.addresses(contents) { @add(:need, href) }
}

fn Scanner.read_code(edit self, text: Str) {
  :server_code(language, _) = kinds.of(@path) else return @read_mentions(text, :code)
  parts = language.split(text)
  var tags = Scanner { home: copy @home, path: @path, base: copy @base, is_link: Map() }
  tags.read_page(parts.markup)
  tags.read_mentions(parts.code, :code)

  // An include can be written in any way, so every name but a link's may be one.
  for href, found in mentions.addresses(@home, text, :code) {
    may_be_used = tags.is_link?.get(literal_path(href)) != true
    @add_name(href, Mention { ..found, may_be_used })
  }

  if not kinds.is_server_page(@path) { return }
  for file in tags.found.needs {
    if file.contains(server_code.unknown_output) { continue }
    add_mention(edit @found.mentions, file, Mention { is_loaded: true })
  }

  // The code may decide whether the rest is sent, so a refresh only counts before that.
  var literal = Scanner { home: copy @home, path: @path, base: copy @base }
  literal.read_markup(text.cut_text(language.start).0)
  @found.redirect = literal.found.redirect
}

// Only running a script would show what it loads, so this takes whatever looks like a file's name.
fn Scanner.read_mentions(edit self, text: Str, reading: Reading) {
  for href, mention in mentions.addresses(@home, text, reading) { @add_name(href, mention) }
}

// A name may be meant from the file that has it, or from the top of the site.
fn Scanner.add_name(edit self, href: Str, mention: Mention) {
  @add(:mention, href, mention)
  from_top = mentions.from_top(@home, href) else return
  @add(:mention, from_top, Mention { ..mention, is_relative: true })
}

// What an inline frame loads is needed too, but its <base> and its refresh are its own.
fn Scanner.read_page(edit self, text: Str) {
  @read_markup(text)
  for markup in replace(edit @inline_frames, []) {
    var frame = Scanner { home: copy @home, path: @path, base: copy @base }
    frame.read_markup(markup)
    @found.needs.add_all(frame.found.needs)
    @found.links.add_all(frame.found.links)
  }
}

fn Scanner.read_markup(edit self, text: Str) {
  var tokens = html.tokenizer(text), open_tag = "", raw_text = "", is_escaped = false
  var script_reading = Reading.data
  while tokens.next() is some(token) {
    match token {
      :start(tag) => {
        @read_tag(tag)
        open_tag = tag.name
        script_reading = if holds_code(tag) { :code } else { :data }
        is_escaped = @is_xml and not tag.foreign  // The tokenizer only unescapes SVG's own styles.
      }
      :text(piece) => if open_tag is "style" | "script" { raw_text.add(piece) }
      :end(name) => {
        if is_escaped { raw_text = html.unescape(raw_text) }
        if name == "style" { @read_css(raw_text) }
        if name == "script" { @read_mentions(raw_text, script_reading) }
        if name is "noscript" | "template" and @inert_depth > 0 { @inert_depth -= 1 }
        (open_tag, raw_text) = ("", "")
      }
      :comment(comment) => {
        // Old browsers act on <!--[if IE]>, and some hosts on <!--#include.
        if comment.starts_with("[if") { @read_mentions(comment, :data) }
        if comment.starts_with("#") { @read_mentions(comment, :code) }
        @read_stylesheet_instruction(comment)
      }
    }
  }

  if open_tag == "style" { @read_css(raw_text) }  // A browser applies one that's never closed.
}

// A <script> whose type has one of these in it isn't run.
const data_types: [Str] = ["json", "importmap", "speculationrules", "template", "html"]

fn holds_code(tag: html.Tag) -> Bool {
  if tag.name != "script" { return false }
  script_type = (tag.get("type") else "").lower_ascii()
  not data_types.any(word => script_type.contains(word))
}

// An XML file names its stylesheet as <?xml-stylesheet href="a.css"?>, which HTML calls a comment.
fn Scanner.read_stylesheet_instruction(edit self, comment: Str) {
  attributes = comment.strip_prefix("?xml-stylesheet") else return
  if not @is_xml { return }
  link = "<link{attributes}>"
  var tokens = html.tokenizer(link)
  if tokens.next() is some(:start(tag)) { @add(:need, tag.get("href") else "") }
}

fn Scanner.read_tag(edit self, tag: html.Tag) {
  match tag.name {
    "base" => if not @has_base_tag and tag.get("href") is some(href) {
      @has_base_tag = true
      if @base.follow(href) is some(base) { @base = base }
      @found.base_tag = StartFolder { folder: @base.folder(), is_on_site: @home.is_at(@base.host) }
    }
    "link" => {
      relations = (tag.get("rel") else "").lower_ascii()
      is_loaded = relations.words().any(relation => loaded_relations.has(relation))
      @add(if is_loaded { :need } else { :link }, tag.get("href") else "")
    }
    "iframe" => if tag.get("srcdoc") is some(markup) { @inline_frames.push(markup) }
    "meta" => @read_meta(tag)
    "noscript" | "template" => @inert_depth += 1
    else => {}
  }

  for (attribute, value) in tag.attributes {
    match value_of(tag.name, attribute) {
      :address(role) => @add(role, value)
      :image_candidates => for href in candidate_addresses(value) { @add(:need, href) }
      :style => @read_css(value)
      :already_read => {}
      :other => @read_mentions(value, if attribute.starts_with("on") { :code } else { :data })
    }

    if value.has('?') { @read_mentions(value, :query) }
  }
}

fn Scanner.read_meta(edit self, tag: html.Tag) {
  content = tag.get("content") else return
  if (tag.get("property") else tag.get("name")) is some("og:image" | "twitter:image") {
    @add(:need, content)
  }

  if not (tag.get("http-equiv") else "").equals_no_case_ascii("refresh") { return }
  refresh = parse_refresh(content) else return

  // A page that's shown for a while, or to everyone with scripts, is a real page with a link.
  if not refresh.is_immediate or @inert_depth > 0 { return @add(:link, refresh.href) }
  if refresh.href.starts_with("#") and not @has_base_tag { return }  // It only scrolls the page.

  location = @base.follow(refresh.href) else return
  if @found.redirect is not none { return }
  @found.redirect = if @home.target(location) is :file(file) { :to(file) } else { :off_site }
  @add(:mention, refresh.href)
}

data Refresh { is_immediate: Bool, href: Str }

const refresh_separators = ascii_set(";, \t\r\n")

// Reads a value such as `0; url='new.html'`. Returns none if it only reloads the page.
fn parse_refresh(content: Str) -> Refresh? {
  refresh = content.trim()
  separator = try refresh.find_in(refresh_separators)
  var href = refresh[refresh.skip(separator, refresh_separators)..]
  if href.cut('=') is (name, some(value)) and name.trim().equals_no_case_ascii("url") {
    href = value.trim()
  }

  href = href.trim_chars(ascii_set("'\""))
  if href.is_empty() { return none }
  Refresh { is_immediate: (try refresh[..separator].to_float()) < 1.0, href }
}

// Returns the addresses in a srcset, such as "a.png 1x, b.png 2x". An address may contain commas.
fn candidate_addresses(srcset: Str) -> List<Str> {
  var found = List<Str>(), is_in_descriptors = false
  for word in srcset.words() {
    candidate = if is_in_descriptors { word.cut(',').1 else continue } else { word }
    href = candidate.trim_chars(",")
    if not href.is_empty() { found.push(href) }
    is_in_descriptors = not href.is_empty() and not candidate.ends_with(",")
  }

  found
}
