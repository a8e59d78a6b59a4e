// Finds what look like files' names in a script, or in other text that only its own program can
// parse. A wrong guess seldom names a file and a miss can retire one, so it tries several readings.
import html
import ./address { Home }
import ./document { Mention, add_mention }
import ./media

// How a text is to be read.
pub type Reading =
  | data
  | code
  | query  // it's an address, and only its query counts

// Returns the addresses that `text` may contain.
pub fn addresses(home: Home, text: Str, reading: Reading) -> Map<Text, Mention> {
  match reading {
    :data => in_data(home, text)
    :code => in_code(home, text)
    :query => in_query(home, text)
  }
}

// A relative name may also be meant from the top of the site. Returns that address.
pub fn from_top(home: Home, href: Str) -> Text? {
  if href.starts_with("/") or href.has(':') { none } else { home.from_top(href) }
}

fn in_code(home: Home, code: Str) -> Map<Text, Mention> {
  var found = in_data(home, code)
  for _, edit mention in found { mention.is_in_code = true }
  found
}

// A script on the host may be told which file to send, as in thumb.php?file=a.jpg.
fn in_query(home: Home, href: Str) -> Map<Text, Mention> {
  var found = in_data(home, href.cut('?').1 else return Map())
  ours = without_other_sites(home, href) else return found
  for _, edit mention in found { mention.is_on_site = false }
  for name, mention in in_data(home, ours.cut('?').1 else "") {
    add_mention(edit found, name, mention)
  }

  found
}

fn in_data(home: Home, text: Str) -> Map<Text, Mention> {
  var found = Map<Text, Mention>()
  plain = without_escapes(text)
  add_all(edit found, home, plain)

  // A \' may be a name's apostrophe or the quote around a name, and a feed escapes its markup.
  unescaped = html.unescape(plain.replace("\\'", "%27"))
  if unescaped != plain { add_all(edit found, home, unescaped) }

  var included = Map<Text, Mention>()
  for statement in includes(plain) { add_all(edit included, home, statement) }
  for href, _ in included {
    if edit found.get(href) is some(mention) { mention.is_included = true }
  }

  found
}

// `get` also covers file_get_contents, and `GET` an XMLHttpRequest.
const including_words: [Str] = ["include", "require", "readfile", "fetch", "load", "get", "GET"]
const statement_ends = ascii_set(";<>)\{")

// Returns the rest of each statement or call that has one of those words.
fn includes(text: Str) -> List<Str> {
  var found = List<Str>()
  for word in including_words {
    pieces = text.split_text(word)
    for at in 1..pieces.size {
      is_whole_word =
        pieces[at - 1].bytes.last()?.is_letter() != true and pieces[at].get(0)?.is_letter() != true
      if is_whole_word { found.push(pieces[at].cut_in(statement_ends).0) }
    }
  }

  found
}

fn add_all(edit found: Map<Text, Mention>, home: Home, text: Str) {
  // A closing tag such as </menu> isn't an address.
  for string in text.replace("</", "<").split_in(string_delimiters) {
    if not string.has('.') and not string.has('/') { continue }

    // A piece of another site's address, such as a value in its query, is on that site too.
    ours = without_other_sites(home, string)
    add_parts(edit found, string, Mention { is_on_site: ours is none })
    if ours is some(rest) { add_parts(edit found, rest, Mention {}) }
  }
}

fn add_parts(edit found: Map<Text, Mention>, string: Str, mention: Mention) {
  for part in string.split('\'') { add_string(edit found, part, mention) }
  if string.has('\'') { add_string(edit found, string, mention) }
}

const string_delimiters = ascii_set("\"`<>")
const list_delimiters = ascii_set("(),\r\n")

// Code is full of words such as window.open, so a name with an unusual extension, or with none,
// has to be a whole string or come straight after an =.
fn add_string(edit found: Map<Text, Mention>, string: Str, mention: Mention) {
  add(edit found, string, mention, is_name)

  // A name may have spaces or brackets in it, or be one of several that they separate.
  for word in string.words() {
    add(edit found, word.trim_chars(","), mention, is_usual_name)
    settings = word.cut('=').1 else continue
    for value in settings.split('=') { add(edit found, value.cut('&').0, mention, is_name) }
  }

  if string.find_in(list_delimiters) is none { return }
  for item in string.split_in(list_delimiters) {
    add(edit found, item, mention, is_usual_name)
    for word in item.words() { add(edit found, word, mention, is_usual_name) }
  }
}

fn add(edit found: Map<Text, Mention>, text: Str, mention: Mention, is_wanted: fn(Str) -> Bool) {
  if not text.has('.') and not text.has('/') { return }
  href = text.trim().trim_suffix("\\")  // The quote after it may be escaped.
  is_code_between_strings = href.get(0) is some(')' | ',' | ';')
  if not is_code_between_strings and is_wanted(href.cut('#').0.cut('?').0) {
    add_mention(edit found, href, mention)
  }
}

fn is_usual_name(name: Str) -> Bool {
  is_folder = name.size > 1 and name.ends_with("/")
  is_folder or media.media_type(name) is not none
}

fn is_name(name: Str) -> Bool {
  extension = address.extension(name)
  has_extension = extension.bytes.all(byte => byte.is_letter() or byte.is_digit())
    and extension.bytes.any(byte => byte.is_letter())
  is_path = name.size > 1 and name.has('/') and not name.has(' ')
  has_extension or is_path or is_usual_name(name)
}

// Returns `text` with _ in place of each address on another site, or none if it has no such
// address.
fn without_other_sites(home: Home, text: Str) -> Text? {
  var ours = "", rest = text, has_any = false
  while rest.cut_text("//") is (before, some(after)) {
    href = after.trim_start_chars("/")
    host = href.cut_in(host_ends).0
    is_address =
      before.ends_with(":") or (host.has('.') and before.bytes.last()?.is_letter() != true)
    if is_address and not home.is_at(host) {
      ours.add("{before}_")
      has_any = true
      rest = href[address_size(href)..]
    } else {
      ours.add(rest[..rest.size - href.size])
      rest = href
    }
  }

  if has_any { ours + rest } else { none }
}

const host_ends = ascii_set("/?#\\&,;)'\"< \t\r\n")

// An address runs to a space, a quote or a closing bracket that it didn't open.
fn address_size(text: Str) -> Int {
  var depth = 0
  for at, byte in text.bytes {
    if byte == '(' { depth += 1 }
    if byte == ')' { depth -= 1 }
    is_quote = byte == '\'' and text.get(at + 1)?.is_letter() != true
    if depth < 0 or is_quote or byte.is_space() or string_delimiters.has(byte) { return at }
  }

  text.size
}

// Undoes \/ and \u00e9, which JSON's writers use in ordinary names.
fn without_escapes(text: Str) -> Text {
  (start, some(escaped)) = text.cut_text("\\u") else return text.replace("\\/", "/")
  var units = start.to_utf16()
  for piece in escaped.split_text("\\u") {
    digits = piece.first_bytes(4)
    if digits.size == 4 and digits.parse_digits(16) is some(unit) {
      units.push(u16(unit))
      units.extend(piece[4..].to_utf16())
    } else {
      units.extend("\\u{piece}".to_utf16())
    }
  }

  Text.from_utf16(units).replace("\\/", "/")
}
