import random

fn merged(base: Str, client: Str, build: Str) -> Text {
  result = merge(base, client, build) catch refusal { return refusal.name }
  result.utf8_lossy()
}

test merged {
  // Each of the three ends a piece.
  "a\nb\nc\n", "A\nb\nc\n", "a\nb\nC\n"      => "A\nb\nC\n"
  "<a><b>c", "<A><b>c", "<a><b>C"            => "<A><b>C"
  `a{}b{}c{}`, `A{}b{}c{}`, `a{}b{}C{}`      => `A{}b{}C{}`
  "a; b; c", "A; b; c", "a; b; C"            => "clash"
  // The same change is taken once.
  "a>b>c>", "a>x>b>c>", "a>x>b>C>"           => "a>x>b>C>"
  "a>b>b>b>c>d>", "a>b>b>c>d>", "a>b>b>c>D>" => "a>b>b>c>D>"
  // Different changes need a piece between them that neither side changed.
  "a>b>", "A>b>", "a>B>"                     => "clash"
  "a>b>", "a>x>b>", "a>y>b>"                 => "clash"
  "a>b>", "a>x>b>", "a>B>"                   => "clash"
  "a>b>c>", "a>c>", "a>B>c>"                 => "clash"
  "a>b>c>", "A>b>c>", "A>B>c>"               => "clash"
  "a>", "x>a>", "a>y>"                       => "x>a>y>"
  "", "a", ""                                => "a"
  "", "a", "b"                               => "clash"
  "a>b>", "", "a>b>"                         => ""
}

test "a file needn't be UTF-8" {
  expect merge(concat(["a>b>c"]), [0xe9, '>', 'b', '>', 'c'], ['a', '>', 'b', '>', 0])
    == [0xe9, '>', 'b', '>', 0]
}

test "only HTML, XHTML and CSS are merged" {
  expect is_mergeable(each("a.html", "a.HTM", "b/a.xhtml", "a.css"))
  expect not is_mergeable(each("a.php", "a.shtml", "a.svg", "a.js", "css"))
}

test "if one side changed nothing, or both did the same, the result is the changed version" (
  before: List<Bool>,
  after: List<Bool>,
) {
  base = before.map(bit => if bit { u8('>') } else { u8('a') })
  changed = after.map(bit => if bit { u8('>') } else { u8('a') })
  expect merge(base, changed, base) == changed
  expect merge(base, base, changed) == changed
  expect merge(base, changed, changed) == changed
}

// The base's pieces all differ, so there's one way to line them up. A version is a list of slots:
// each odd one has one of those pieces or nothing, and each even one has what was added there.
fn random_edit(edit rng: random.Rng, base: [Text]) -> List<Text> {
  var slots = copy base
  for _ in 0..rng.below(4) {
    at = rng.below(slots.size)
    if at % 2 == 1 { slots[at] = "" }
    if rng.below(2) == 0 { slots[at - at % 2] = "new {rng.below(2)}>" }
  }

  slots
}

// A model of README.md's rule for merging, for versions whose changes are known.
fn slow_merge(base: [Text], client: [Text], build: [Text]) -> Text {
  var result = "", start = 0
  for at in 0..=base.size {
    if at < base.size and (at % 2 == 0 or client[at] == "" or build[at] == "") { continue }
    was = base[start..at].join("")
    (theirs, ours) = (client[start..at].join(""), build[start..at].join(""))
    if theirs != was and ours != was and theirs != ours { return "clash" }
    result += (if theirs != was { theirs } else { ours }) + (base.get(at) else "")
    start = at + 1
  }

  result
}

test "any changes merge, or clash, as the model says" (seed: u64) {
  var rng = random.new(seed)
  for _ in 0..20 {
    base = List.filled_by(2 * rng.below(9) + 1, at => if at % 2 == 1 { "{at}\n" } else { "" })
    client = random_edit(edit rng, base)
    build = random_edit(edit rng, base)
    expect merged(base.join(""), client.join(""), build.join("")) == slow_merge(base, client, build)
  }
}

// Every row starts out the same, and each change pastes `pasted` rows in place of one cell's text.
fn table_page(changed: fn(Int) -> Bool, pasted: Int) -> Text {
  List
    .filled_by(1000, row => {
      if changed(row) { "<td>{"Row {row}</td><td>".repeat(pasted)}1</td>" } else { "<td>0</td>" }
    })
    .join("")
}

test "100 changes of any size merge, though no piece of the base is unique" {
  pasted = each(0, 30)
  base = table_page(_ => false, pasted)
  client = table_page(row => row % 20 == 0, pasted)
  build = table_page(row => row % 20 == 10, pasted)
  expect merged(base, client, build) == table_page(row => row % 10 == 0, pasted)
}

test "a version that has too many pieces or bytes is past the limit" {
  large = each(">".repeat(210_001), "a".repeat((16 << 20) + 1))
  expect merged(large, "", "") == "past_limit"
  expect merged("", large, "") == "past_limit"
  expect merged("", "", large) == "past_limit"
  expect merged("", large[1..], "") == large[1..]
}
