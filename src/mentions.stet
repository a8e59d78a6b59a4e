// Finds what look like files' names in a script, or in other text that only its own program can
// parse. A wrong guess seldom names a file and a miss can retire one, so it tries several readings.
import html
import ./address
import ./media

// Returns the addresses that `text` may contain.
pub fn addresses(text: Str) -> Set<Text> {
  var found = Set<Text>()
  plain = without_escapes(text)
  add_all(edit found, plain)

  // A \' may be a name's apostrophe or the quote around a name, and a feed escapes its markup.
  unescaped = html.unescape(plain.replace("\\'", "%27"))
  if unescaped != plain { add_all(edit found, unescaped) }
  found
}

fn add_all(edit found: Set<Text>, text: Str) {
  // A closing tag such as </menu> isn't an address.
  for string in text.replace("</", "<").split_in(string_delimiters) {
    if not string.has('.') and not string.has('/') { continue }
    for part in string.split('\'') { add_string(edit found, part) }
    if string.has('\'') { add_string(edit found, string) }
  }
}

const string_delimiters = ascii_set("\"`<>")
const list_delimiters = ascii_set("(),\r\n")

// Code is full of words such as window.open, so a name with an unusual extension, or with none,
// has to be a whole string or come straight after an =.
fn add_string(edit found: Set<Text>, string: Str) {
  add(edit found, string, is_name)

  // A name may have spaces or brackets in it, or be one of several that they separate.
  for word in string.words() {
    add(edit found, word.trim_chars(","), is_usual_name)
    settings = word.cut('=').1 else continue
    for value in settings.split('=') { add(edit found, value.cut('&').0, is_name) }
  }

  if string.find_in(list_delimiters) is none { return }
  for item in string.split_in(list_delimiters) {
    add(edit found, item, is_usual_name)
    for word in item.words() { add(edit found, word, is_usual_name) }
  }
}

fn add(edit found: Set<Text>, text: Str, is_wanted: fn(Str) -> Bool) {
  if not text.has('.') and not text.has('/') { return }
  href = text.trim().trim_suffix("\\")  // The quote after it may be escaped.
  is_code_between_strings = href.get(0) is some(')' | ',' | ';')
  if not is_code_between_strings and is_wanted(href.cut('#').0.cut('?').0) { found.put(href) }
}

fn is_usual_name(name: Str) -> Bool {
  is_folder = name.size > 1 and name.ends_with("/")
  is_folder or media.media_type(name) is not none
}

fn is_name(name: Str) -> Bool {
  extension = address.extension(name)
  has_extension = extension.bytes.all(byte => byte.is_letter() or byte.is_digit())
    and extension.bytes.any(byte => byte.is_letter())
  is_path = name.size > 1 and name.has('/') and not name.has(' ')
  has_extension or is_path or is_usual_name(name)
}

// Undoes \/ and \u00e9, which JSON's writers use in ordinary names.
fn without_escapes(text: Str) -> Text {
  (start, some(escaped)) = text.cut_text("\\u") else return text.replace("\\/", "/")
  var units = start.to_utf16()
  for piece in escaped.split_text("\\u") {
    digits = piece.first_bytes(4)
    if digits.size == 4 and digits.parse_digits(16) is some(unit) {
      units.push(u16(unit))
      units.extend(piece[4..].to_utf16())
    } else {
      units.extend("\\u{piece}".to_utf16())
    }
  }

  Text.from_utf16(units).replace("\\/", "/")
}
