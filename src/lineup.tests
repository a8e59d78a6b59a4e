import random

fn places_in(before: Str, after: Str) -> Text {
  places(before.bytes.map(byte => Item(byte)), after.bytes.map(byte => Item(byte)))
    .map(place => if place is some(at) { "{at}" } else { "-" })
    .join("")
}

test places_in {
  "", "ab"             => ""
  "ab", ""             => "--"
  "abc", "abc"         => "012"
  "abc", "bca"         => "-01"
  "ab", "ba"           => "-0"
  "aa", "aaa"          => "01"
  // A pasted block stays whole, though it has a b of its own, and so does a deleted one.
  "abc", "axbybc"      => "045"
  "axbybc", "abc"      => "0---12"
  // Among equal items, a replacement stays where it was made.
  "aaaaaa", "axaaya"   => "0-23-5"
  "ababab", "axayabax" => "0-456-"
}

// README.md's rule, with the whole table.
fn slow_places(before: [Item], after: [Item]) -> List<Int?> {
  var most = List.filled(before.size + 1, List.filled(after.size + 1, 0))
  for i in reverse 0..before.size {
    for j in reverse 0..after.size {
      paired = most[i + 1][j + 1] + if before[i] == after[j] { 1 } else { 0 }
      most[i][j] = max(paired, max(most[i + 1][j], most[i][j + 1]))
    }
  }

  var found: List<Int?> = List.filled(before.size, none), i = 0, j = 0, last = (1, 1, 1)
  while i < before.size and j < after.size {
    // A choice is how far it goes in each list, and how many items it keeps.
    var choices: List<(Int, Int, Int)> = []
    if last.2 == 0 {
      choices.push(if last.1 == 1 { (0, 1, 0) } else { last })
    }

    if before[i] == after[j] { choices.push((1, 1, 1)) }
    choices.extend([(1, 1, 0), (1, 0, 0), (0, 1, 0)])
    last = choices.first_where(((down, right, kept)) => {
      most[i + down][j + right] + kept == most[i][j]
    }) else panic("some choice loses nothing")

    if last.2 == 1 { found[i] = j }
    (i, j) = (i + last.0, j + last.1)
  }

  found
}

fn random_items(edit rng: random.Rng, size: Int, kinds: Int) -> List<Item> {
  List.filled_by(size, _ => Item(rng.below(kinds)))
}

test "any two lists are lined up as the model does it" (seed: u64) {
  var rng = random.new(seed)
  kinds = [1, 2, 3, 10, 200][rng.below(5)]
  sizes = [rng.below(200), rng.below(200), 64 * rng.below(3), rng.below(8)]
  before = random_items(edit rng, sizes[rng.below(4)], kinds)
  unrelated = random_items(edit rng, sizes[rng.below(4)], kinds)
  edited = before.flat_map(item => {
    if rng.below(8) > 0 { return [item] }
    size = rng.below(4)
    random_items(edit rng, size, kinds + 2)
  })

  expect places(before, unrelated) == slow_places(before, unrelated)
  expect places(before, edited) == slow_places(before, edited)
}
