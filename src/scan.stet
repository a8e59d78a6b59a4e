// Reads a file for the other files that it refers to.
import extra/mime
import ./address { Home, Location }
import ./css
import ./document { Document, Mention, Redirect, StartFolder, add_mention }
import ./kinds
import ./markup { Finding, Role }
import ./mentions { Reading }
import ./server_code { Language, Links, Parts }
import ./xml_markup

// Returns what the file at `path` refers to. References to itself are left out.
pub fn scan(home: Home, path: Str, contents: [u8]) -> Document {
  claim terminates

  format = format_of(path) else return Document {}
  content_type = if format is :stylesheet { css.content_type(contents) } else { "" }
  text = mime.decode_web_page_lossy(contents, content_type)
  var scanner = Scanner { home, path, base: home.location_of(path) }
  match format {
    :markup => scanner.read_page(text, is_xml: false)
    :xml_markup => scanner.read_page(xml_markup.as_html(text), is_xml: true)
    :stylesheet => markup.read_css(text, finding => scanner.note(finding))
    :server_code(language) => scanner.read_server_code(text, language)
    :script => scanner.note(:text(text, :code))
    :data => scanner.note(:text(text, :data))
  }

  // The host may tell browsers that a file is UTF-8, whatever it looks like. Only a byte-order mark
  // outranks that.
  is_utf16 = contents.be16(0) is some(0xfeff | 0xfffe)
  if not is_utf16 and contents.utf8() is none {
    reading: Reading = if format is :script | :server_code(_) { :code } else { :data }
    for href, found in mentions.addresses(home, contents.utf8_lossy(), reading) {
      may_be_used = not href.is_ascii()  // The first reading has told the others from links.
      scanner.add_name(href, Mention { ..found, may_be_used })
    }
  }

  scanner.found
}

// Whether a file of this name can refer to others.
pub fn can_refer(path: Str) -> Bool { format_of(path) is not none }

type Format = markup | xml_markup | stylesheet | server_code(Language) | script | data

fn format_of(path: Str) -> Format? {
  // A page that wasn't read would go up without its images.
  claim if kinds.is_page(path) {
    if kinds.is_server_page(path) {
      result is some(:server_code(_))
    } else {
      result is some(:markup | :xml_markup)
    }
  }

  match kinds.of(path) {
    :html => :markup
    :xhtml | :svg => :xml_markup
    :stylesheet => :stylesheet
    :server_code(language, _) => :server_code(language)
    :script => :script
    :data => :data
    :opaque => none
  }
}

// Turns the findings in the file at `path` into the site's files.
type Scanner {
  home: Home,
  path: Str,
  base: Location,
  inline_frames: List<Text> = [],
  found: Document = Document {},
}

// Returns a scanner for a part of the file whose findings are to be kept apart.
fn Scanner.for_part(self) -> Scanner { Scanner { home: @home, path: @path, base: @base } }

fn Scanner.note(edit self, finding: Finding) {
  match finding {
    :address(role, href) => @add(role, href)
    :text(text, reading) => for href, mention in mentions.addresses(@home, text, reading) {
      @add_name(href, mention)
    }
    :base(href) => {
      if @base.follow(href) is some(base) { @base = base }
      @found.base_tag = StartFolder { folder: @base.folder(), is_on_site: @home.is_at(@base.host) }
    }
    :redirect(href) => {
      location = @base.follow(href) else panic("a redirect is on the web")
      @found.redirect = if @home.target(location) is :file(file) { :to(file) } else { :off_site }
    }
    :inline_frame(page) => @inline_frames.push(page)
  }
}

fn Scanner.add(edit self, role: Role, href: Str, mention: Mention = Mention {}) {
  location = @base.follow(href) else return
  (file, sure_role, is_on_site) = match @home.target(location) {
    :file(name) => (name, role, mention.is_on_site)
    :perhaps(name) => (name, Role.mention, false)
    :outside => return
  }

  if file == @path { return }
  match sure_role {
    :need => @found.needs.put(file)
    :link => @found.links.put(file)
    :mention => {
      may_be_used = mention.may_be_used and role is not :link
      add_mention(edit @found.mentions, file, Mention { ..mention, is_on_site, may_be_used })
    }
  }
}

// A name may be meant from the file that has it, or from the top of the site.
fn Scanner.add_name(edit self, href: Str, mention: Mention) {
  @add(:mention, href, mention)
  from_top = mentions.from_top(@home, href) else return
  @add(:mention, from_top, Mention { ..mention, is_relative: true })
}

fn Scanner.read_page(edit self, text: Str, is_xml: Bool) {
  markup.read(text, is_xml, finding => @note(finding))
  @read_inline_frames()
}

// What an inline frame loads is needed too, but its <base> and its refresh are its own.
fn Scanner.read_inline_frames(edit self) {
  for page in replace(edit @inline_frames, []) {
    var frame = @for_part()
    markup.read(page, is_xml: false, finding => frame.note(finding))
    @found.needs.add_all(frame.found.needs)
    @found.links.add_all(frame.found.links)
  }
}

// Its addresses needn't be literal, so all of them are only mentions.
fn Scanner.read_server_code(edit self, text: Str, language: Language) {
  Tags { links, loaded } = @server_tags(language.split(text))
  for href, mention in mentions.addresses(@home, text, :code) {
    @add_name(href, Mention { ..mention, may_be_used: not links.is_only_linked(href) })
  }

  if not kinds.is_server_page(@path) { return }
  for file in loaded {
    add_mention(edit @found.mentions, file, Mention { is_loaded: true })
  }

  @found.redirect = @redirect_before_code(text, language)
}

// What the markup around server code shows. `loaded` has the files that it loads by literal names.
data Tags { links: Links, loaded: Set<Text> }

fn Scanner.server_tags(self, parts: Parts) -> Tags {
  var links = Links(), loads = @for_part()
  links.note(@home, :text(parts.code, :code))
  markup.read(parts.markup, is_xml: false, finding => {
    links.note(@home, finding)
    if finding is :address(:need, _) | :base(_) | :inline_frame(_) { loads.note(finding) }
  })

  loads.read_inline_frames()
  loaded = loads.found.needs.filter(file => not file.contains(server_code.unknown_output))
  Tags { links, loaded }
}

// The code may decide whether the rest is sent, so a refresh only counts before that.
fn Scanner.redirect_before_code(self, text: Str, language: Language) -> Redirect? {
  var start = @for_part()
  markup.read(text.cut_text(language.start).0, is_xml: false, finding => start.note(finding))
  start.found.redirect
}
