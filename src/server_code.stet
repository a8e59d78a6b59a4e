// Tells a server page's code, which the host runs, from the markup around it.
import ./address

pub data Delimiters { start: Literal, end: Literal }

// Returns none unless the host runs a file of this name.
pub fn delimiters(path: Str) -> Delimiters? {
  match address.extension(path) {
    "php" | "phtml" | "inc" => Delimiters { start: "<?", end: "?>" }
    "shtml" | "shtm" => Delimiters { start: "<!--#", end: "-->" }
    "asp" | "aspx" | "jsp" => Delimiters { start: "<%", end: "%>" }
    "cfm" => Delimiters { start: "<cfscript>", end: "</cfscript>" }
    else => none
  }
}

// Stands for whatever a piece of code prints. A name that has it isn't literal.
pub const unknown_output = "\u{fffc}"

pub data Parts { markup: Text, code: Text }

pub fn Delimiters.split(self, page: Str) -> Parts {
  (first, rest) = page.cut_text(@start)
  var parts = Parts { markup: first, code: "" }
  for piece in (rest else return parts).split_text(@start) {
    (code, markup) = piece.cut_text(@end)
    parts.code.add("<{code}>")
    parts.markup.add("{unknown_output} {markup else ""}")  // The space ends an attribute's name.
  }

  parts
}
