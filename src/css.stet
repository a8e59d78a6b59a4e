// Finds the addresses in a stylesheet or a style attribute.
import html/css_syntax

// Returns a stylesheet's media type, with the charset that it declares, if any.
pub fn content_type(css: [u8]) -> Text {
  rule = css.strip_prefix(`@charset "`) else return "text/css"
  charset = rule.cut('"').0.utf8_lossy().lower_ascii()

  // The rule couldn't have been read if the file were really in UTF-16.
  "text/css; charset={if charset.starts_with("utf-16") { "utf-8" } else { charset }}"
}

// Returns what the CSS loads by url(), @import and image-set(), in order.
pub fn addresses(source: [u8]) -> List<Text> {
  // A browser starts by turning every kind of line end into LF.
  css = source.replace("\r\n", "\n").replace("\r", "\n").replace("\u{c}", "\n")
  var found = List<Text>(), open_functions = List<Text>(), last_word = "", at = 0
  while at < css.size {
    decreases css.size - at

    byte = css[at]
    if css[at..].starts_with("/*") {
      at = if css[at + 2..].find_bytes("*/") is some(end) { at + end + 4 } else { css.size }
    } else if byte.is_space() {
      at += 1
    } else if byte == '@' or css_syntax.is_ident_byte(byte) {
      end = at + 1 + css_syntax.name_size(css[at + 1..])
      last_word = css[at..end].utf8_lossy().lower_ascii()
      at = end
    } else {
      at += 1
      match byte {
        '"' | '\'' => {
          text = read_until(css, edit at, byte)
          if last_word == "@import" or takes_address(open_functions.last() else "") {
            found.push(text)
          }
        }
        '(' if last_word == "url" and not starts_with_quote(css[at..]) => {
          found.push(read_until(css, edit at, ')').trim())
        }
        '(' => open_functions.push(last_word)
        ')' => _ = open_functions.pop()
        '\\' => at += 1
        else => {}
      }

      last_word = ""
    }
  }

  found
}

fn takes_address(function: Str) -> Bool { function is "url" | "image-set" | "-webkit-image-set" }

fn starts_with_quote(css: [u8]) -> Bool { css.trim_start().first() is some('"' | '\'') }

// Returns the text before `closer`, with its escapes undone, and moves past it. As in a browser, a
// line break ends a string that was left open.
fn read_until(css: [u8], edit at: Int, closer: u8) -> Text {
  claim at >= old at

  var text = List<u8>()
  while css.get(at) is some(byte) {
    at += 1
    if byte == closer or (byte == '\n' and closer != ')') { break }
    if byte == '\\' { text.extend(read_escape(css, edit at)) } else { text.push(byte) }
  }

  text.utf8_lossy()
}

// Reads what follows a backslash, which is one byte, or up to six hex digits and an optional space.
fn read_escape(css: [u8], edit at: Int) -> List<u8> {
  start = at
  var code: u32 = 0
  while at < start + 6 and css.get(at)?.to_digit(16) is some(digit) {
    code = code * 16 + u32(digit)
    at += 1
  }

  if at == start {
    byte = css.get(at) else return []
    at += 1
    return if byte == '\n' { [] } else { [byte] }
  }

  if css.get(at) is some(next) and next.is_space() { at += 1 }
  "{Char.of(code) else '\u{fffd}'}".into_bytes()
}
