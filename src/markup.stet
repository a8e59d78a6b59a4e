// Finds where HTML refers to other files. Working out which files those are is left to the caller.
import html
import ./address
import ./css
import ./mentions { Reading }

pub type Role = need | link | mention

// Addresses are given as they're written.
pub type Finding =
  | address(Role, Str)
  | text(Str, Reading)  // it may have files' names in it
  | base(Str)           // later addresses start from this one
  | redirect(Str)
  | inline_frame(Str)  // a page of its own, in markup

// Calls `report` with each finding, in order. There's one base and one redirect at most.
pub fn read(text: Str, is_xml: Bool, report: fn(Finding)) {
  var reader = Reader { is_xml }
  reader.read(text, report)
}

// The same, for a stylesheet or a style attribute.
pub fn read_css(contents: [u8], report: fn(Finding)) {
  for href in css.addresses(contents) { read_address(:need, href, report) }
}

fn read_address(role: Role, href: Str, report: fn(Finding)) {
  if not href.is_blank() and not href.trim().starts_with("#") { report(:address(role, href)) }
}

// What an attribute's value is.
type Value = address(Role) | image_candidates | style | already_read | other

table value_of(tag: Str, attribute: Str) -> Value {
  "a" or "area"                     | "href" or "xlink:href"    => :address(:link)
  "iframe" or "frame"               | "src"                     => :address(:link)
  "base" or "link"                  | "href"                    => :already_read
  "form"                            | "action"                  => :address(:mention)
  "image" or "use" or "feimage"     | "href" or "xlink:href"    => :address(:need)
  "script"                          | "href" or "xlink:href"    => :address(:need)
  "object"                          | "data"                    => :address(:need)
  "img" or "source"                 | "data-src"                => :address(:need)
  "img" or "source"                 | "data-srcset"             => :image_candidates
  "body" or "table" or "td" or "th" | "background"              => :address(:need)
  _                                 | "src" or "poster"         => :address(:need)
  _                                 | "srcset" or "imagesrcset" => :image_candidates
  _                                 | "style"                   => :style
  _                                 | _                         => :other
}

const loaded_relations: List<Text> = [
  "stylesheet", "icon", "apple-touch-icon", "apple-touch-icon-precomposed", "mask-icon", "manifest",
  "preload", "modulepreload",
]

type Reader {
  is_xml: Bool,
  has_base_tag: Bool = false,
  has_redirect: Bool = false,
  inert_depth: Int = 0,  // how many <noscript> and <template> elements are open
}

fn Reader.read(edit self, text: Str, report: fn(Finding)) {
  var tokens = html.tokenizer(text), open_tag = "", raw_text = "", is_escaped = false
  var script_reading = Reading.data
  while tokens.next() is some(token) {
    match token {
      :start(tag) => {
        @read_tag(tag, report)
        open_tag = tag.name
        script_reading = if holds_code(tag) { :code } else { :data }
        is_escaped = @is_xml and not tag.foreign  // The tokenizer only unescapes SVG's own styles.
      }
      :text(piece) => if open_tag is "style" | "script" { raw_text.add(piece) }
      :end(name) => {
        if is_escaped { raw_text = html.unescape(raw_text) }
        if name == "style" { read_css(raw_text, report) }
        if name == "script" { report(:text(raw_text, script_reading)) }
        if name is "noscript" | "template" and @inert_depth > 0 { @inert_depth -= 1 }
        (open_tag, raw_text) = ("", "")
      }
      :comment(comment) => {
        // Old browsers act on <!--[if IE]>, and some hosts on <!--#include.
        if comment.starts_with("[if") { report(:text(comment, :data)) }
        if comment.starts_with("#") { report(:text(comment, :code)) }
        @read_stylesheet_instruction(comment, report)
      }
    }
  }

  // A browser applies one that's never closed.
  if open_tag == "style" { read_css(raw_text, report) }
}

// A <script> whose type has one of these in it isn't run.
const data_types: [Str] = ["json", "importmap", "speculationrules", "template", "html"]

fn holds_code(tag: html.Tag) -> Bool {
  if tag.name != "script" { return false }
  script_type = (tag.get("type") else "").lower_ascii()
  not data_types.any(word => script_type.contains(word))
}

// An XML file names its stylesheet as <?xml-stylesheet href="a.css"?>, which HTML calls a comment.
fn Reader.read_stylesheet_instruction(self, comment: Str, report: fn(Finding)) {
  attributes = comment.strip_prefix("?xml-stylesheet") else return
  if not @is_xml { return }
  link = "<link{attributes}>"
  var tokens = html.tokenizer(link)
  if tokens.next() is some(:start(tag)) { read_address(:need, tag.get("href") else "", report) }
}

fn Reader.read_tag(edit self, tag: html.Tag, report: fn(Finding)) {
  match tag.name {
    "base" => if not @has_base_tag and tag.get("href") is some(href) {
      @has_base_tag = true
      report(:base(href))
    }
    "link" => {
      relations = (tag.get("rel") else "").lower_ascii()
      is_loaded = relations.words().any(relation => loaded_relations.has(relation))
      read_address(if is_loaded { :need } else { :link }, tag.get("href") else "", report)
    }
    "iframe" => if tag.get("srcdoc") is some(markup) { report(:inline_frame(markup)) }
    "meta" => @read_meta(tag, report)
    "noscript" | "template" => @inert_depth += 1
    else => {}
  }

  for (attribute, value) in tag.attributes {
    match value_of(tag.name, attribute) {
      :address(role) => read_address(role, value, report)
      :image_candidates => for href in candidate_addresses(value) {
        read_address(:need, href, report)
      }
      :style => read_css(value, report)
      :already_read => {}
      :other => report(:text(value, if attribute.starts_with("on") { :code } else { :data }))
    }

    if value.has('?') { report(:text(value, :query)) }
  }
}

fn Reader.read_meta(edit self, tag: html.Tag, report: fn(Finding)) {
  content = tag.get("content") else return
  if (tag.get("property") else tag.get("name")) is some("og:image" | "twitter:image") {
    read_address(:need, content, report)
  }

  if not (tag.get("http-equiv") else "").equals_no_case_ascii("refresh") { return }
  refresh = parse_refresh(content) else return

  // A page that's shown for a while, or to everyone with scripts, is a real page with a link.
  if not refresh.is_immediate or @inert_depth > 0 {
    return read_address(:link, refresh.href, report)
  }

  if refresh.href.starts_with("#") and not @has_base_tag { return }  // It only scrolls the page.

  if @has_redirect or not address.is_on_web(refresh.href) { return }
  @has_redirect = true
  report(:redirect(refresh.href))
  read_address(:mention, refresh.href, report)
}

data Refresh { is_immediate: Bool, href: Str }

const refresh_separators = ascii_set(";, \t\r\n")

// Reads a value such as `0; url='new.html'`. Returns none if it only reloads the page.
fn parse_refresh(content: Str) -> Refresh? {
  refresh = content.trim()
  separator = try refresh.find_in(refresh_separators)
  var href = refresh[refresh.skip(separator, refresh_separators)..]
  if href.cut('=') is (name, some(value)) and name.trim().equals_no_case_ascii("url") {
    href = value.trim()
  }

  href = href.trim_chars(ascii_set("'\""))
  if href.is_empty() { return none }
  Refresh { is_immediate: (try refresh[..separator].to_float()) < 1.0, href }
}

// Returns the addresses in a srcset, such as "a.png 1x, b.png 2x". An address may contain commas.
fn candidate_addresses(srcset: Str) -> List<Str> {
  var found = List<Str>(), is_in_descriptors = false
  for word in srcset.words() {
    candidate = if is_in_descriptors { word.cut(',').1 else continue } else { word }
    href = candidate.trim_chars(",")
    if not href.is_empty() { found.push(href) }
    is_in_descriptors = not href.is_empty() and not candidate.ends_with(",")
  }

  found
}
