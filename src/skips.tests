fn is_match(pattern: Pattern, path: Str) -> Bool { Skips([pattern]).covers(path) }

test is_match {
  "menu.pdf", "menu.pdf"          => true
  "menu.pdf", "old/menu.pdf"      => false
  "menu.pdf", "menu.pdf.txt"      => false
  "menu.pdf", "Menu.pdf"          => false
  "drafts", "drafts/a.html"       => false
  "drafts/*", "drafts/a/b.html"   => true
  "*.DS_Store", ".DS_Store"       => true
  "*.DS_Store", "img/a/.DS_Store" => true
  "a.ma?", "a.map"                => false
  "[a].map", "a.map"              => false
  "[a].map", "[a].map"            => true
  `a\*`, `a\b`                    => true
  `a\*`, "a*"                     => false
}

test "a file is skipped if any pattern matches it" {
  skips = Skips(["a", "b*"])
  expect skips.covers("a") and skips.covers("b/c") and not skips.covers("c")
  expect not Skips().covers("a")
}

test "a pattern can't be empty, or begin or end with a slash" {
  expect Pattern.of(each("", "/", "/menu.pdf", "drafts/")) is none
}

// A model of README.md's rule for patterns, a character at a time.
fn model_matches(pattern: [Char], path: [Char]) -> Bool {
  first = pattern.first() else return path.is_empty()
  if first != '*' {
    return path.first() == first and model_matches(pattern[1..], path[1..])
  }

  model_matches(pattern[1..], path) or (not path.is_empty() and model_matches(pattern, path[1..]))
}

fn texts_up_to(size: Int) -> List<Text> {
  if size == 0 { return [""] }
  shorter = texts_up_to(size - 1)
  ["é", "/", "*", "?", `\`].flat_map(first => shorter.map(rest => "{first}{rest}")) + [""]
}

test "every short pattern matches just the paths that the model says" {
  paths = texts_up_to(4)
  for text in texts_up_to(4) {
    pattern = Pattern.of(text) else continue
    skips = Skips([pattern])
    for path in paths {
      expect skips.covers(path) == model_matches(text.char_list(), path.char_list())
    }
  }
}
