// Tells the code that the host runs from the markup around it.
import ./address { Home }
import ./markup { Finding }
import ./mentions

pub table Language | start: Str   | end: Str {
  php              | "<?"         | "?>"
  ssi              | "<!--#"      | "-->"
  asp_or_jsp       | "<%"         | "%>"
  coldfusion       | "<cfscript>" | "</cfscript>"
}

// Stands for whatever a piece of code prints. A name that has it isn't literal.
pub const unknown_output = "\u{fffc}"

pub data Parts { markup: Text, code: Text }

pub fn Language.split(self, page: Str) -> Parts {
  (first, rest) = page.cut_text(@start)
  var parts = Parts { markup: first, code: "" }
  for piece in (rest else return parts).split_text(@start) {
    (code, markup) = piece.cut_text(@end)
    parts.code.add("<{code}>")
    parts.markup.add("{unknown_output} {markup else ""}")  // The space ends an attribute's name.
  }

  parts
}

// Tells a file's links from its other names. An include can be written in any way, so every name
// but a link's may be one.
pub type Links { linked: Set<Text> = Set(), otherwise_named: Set<Text> = Set() }

pub fn Links.new() -> Links { Links {} }

pub fn Links.note(edit self, home: Home, finding: Finding) {
  match finding {
    :address(:link, href) => @linked.put(literal_path(href))
    :address(_, href) => @otherwise_named.put(literal_path(href))
    :text(text, reading) => for href, _ in mentions.addresses(home, text, reading) {
      @otherwise_named.put(literal_path(href))
      from_top = mentions.from_top(home, href) else continue
      @otherwise_named.put(literal_path(from_top))
    }
    :base(_) | :redirect(_) | :inline_frame(_) => {}
  }
}

pub fn Links.is_only_linked(self, href: Str) -> Bool {
  path = literal_path(href)
  @linked.has(path) and not @otherwise_named.has(path)
}

// Returns what an address has after any of the server's code, and before any query.
fn literal_path(href: Str) -> Str {
  path = href.cut('#').0.cut('?').0
  (path.cut_last_text(unknown_output).1 else path).trim()
}
