// Lines up two lists, so that as many items as possible count as unchanged.
//
// lib/diff gives up on the best answer past 500 changed items, which one pasted table can reach.
// Here the time depends only on the lists' sizes, whatever has changed.

// Equal items have equal numbers, which count from 0.
pub type Item = u32

type Move = keep | replace | remove | add

// Returns, for each item of `before`, its place in `after`, or none if it has been changed.
pub fn places(before: [Item], after: [Item]) -> List<Int?> {
  var lengths = Lengths(before.reversed(), after.reversed())
  var found: List<Int?> = List.filled(before.size, none), move = Move.keep
  var from = 0, to = 0, to_keep = lengths.longest(before.size, after.size)
  while to_keep > 0 {
    (before_left, after_left) = (before.size - from, after.size - to)

    // This takes the first move that loses no unchanged item. A pasted or deleted block comes
    // first, so that it isn't split up by the tags that it shares with what follows.
    move = if move is :add | :replace and lengths.longest(before_left, after_left - 1) == to_keep {
      :add
    } else if move is :remove and lengths.longest(before_left - 1, after_left) == to_keep {
      :remove
    } else if before[from] == after[to] {
      :keep
    } else if lengths.longest(before_left - 1, after_left - 1) == to_keep {
      :replace
    } else if lengths.longest(before_left - 1, after_left) == to_keep {
      :remove
    } else {
      :add
    }

    if move is :keep {
      found[from] = to
      to_keep -= 1
    }

    if move is not :add { from += 1 }
    if move is not :remove { to += 1 }
  }

  found
}

// The usual table of longest common subsequences, with a column for each item of `across` and a row
// for each of `down`. Neighboring cells differ by 0 or 1, so a word holds 64 of them (Hyyrö, 2004).
// Only the edges of each tile of 64 by 64 are kept, and the rest is worked out again as it's
// needed.
type Lengths {
  across: List<Item>,
  down: List<Item>,
  tiles: List<List<Tile>>,  // by column, and then by row
  // Scratch space. For each item, it has a bit for each column of one tile that has that item.
  matches: List<u64>,
}

// `corner` is the length at a tile's top left. That grows at each clear bit of `top`, going right,
// and at each set bit of `left`, going down.
data Tile { corner: Int, top: u64, left: u64 }

fn Lengths.new(take across: List<Item>, take down: List<Item>) -> Lengths {
  var matches = List.filled(Int(max(across.max() else 0, down.max() else 0)) + 1, u64(0))
  var tiles = List<List<Tile>>(), lefts = List.filled(down.size / 64 + 1, u64(0))
  for start in 0..=across.size by 64 {
    columns = across[start..].first_items(64)
    toggle(edit matches, columns)

    var column = List<Tile>(), corner = 0, top = u64.max_value()
    column.reserve(lefts.size)
    for row, edit left in lefts {
      tile = Tile { corner, top, left }
      column.push(tile)
      corner += left.count_ones()
      (top, left) = tile.far_edges(matches, down[64 * row..].first_items(64))
    }

    toggle(edit matches, columns)
    tiles.push(column)
  }

  Lengths { across, down, tiles, matches }
}

// Returns how many items the first `width` of `across` and the first `height` of `down` can share.
fn Lengths.longest(edit self, width: Int, height: Int) -> Int {
  tile = copy @tiles[width / 64][height / 64]
  columns = @across[width - width % 64..width]
  rows = @down[height - height % 64..height]
  toggle(edit @matches, columns)
  (bottom, _) = tile.far_edges(@matches, rows)
  toggle(edit @matches, columns)
  tile.corner + count_low_bits(tile.left, rows.size) + count_low_bits(~bottom, columns.size)
}

// Returns the bottom and the right edge of a tile that has these rows.
fn Tile.far_edges(self, matches: [u64], rows: [Item]) -> (u64, u64) {
  require rows.size <= 64

  var bottom = @top, right: u64 = 0
  for row, item in rows {
    matched = bottom & matches[item]
    sum = bottom +% matched +% ((@left >> row) & 1)
    right |= ((matched | (bottom & ~sum)) >> 63) << row  // This is the carry out of the sum.
    bottom = sum | (bottom ^ matched)
  }

  (bottom, right)
}

fn toggle(edit matches: [u64], columns: [Item]) {
  for column, item in columns { matches[item] ^= u64(1) << column }
}

fn count_low_bits(word: u64, count: Int) -> Int { (word & ((u64(1) << count) - 1)).count_ones() }
