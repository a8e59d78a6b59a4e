// Tells the code that the host runs from the markup around it.

pub table Language | start: Str   | end: Str {
  php              | "<?"         | "?>"
  ssi              | "<!--#"      | "-->"
  asp_or_jsp       | "<%"         | "%>"
  coldfusion       | "<cfscript>" | "</cfscript>"
}

// Stands for whatever a piece of code prints. A name that has it isn't literal.
pub const unknown_output = "\u{fffc}"

pub data Parts { markup: Text, code: Text }

pub fn Language.split(self, page: Str) -> Parts {
  (first, rest) = page.cut_text(@start)
  var parts = Parts { markup: first, code: "" }
  for piece in (rest else return parts).split_text(@start) {
    (code, markup) = piece.cut_text(@end)
    parts.code.add("<{code}>")
    parts.markup.add("{unknown_output} {markup else ""}")  // The space ends an attribute's name.
  }

  parts
}
