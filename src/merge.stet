// Merges the client's changes to a file with the build's, in pieces.
import ./address
import ./lineup { Item }

// These keep a merge to a few seconds. A file of 200 KiB is within them, however it's made up.
pub const max_bytes = 16 << 20
pub const max_pieces = 210_000

pub fn is_mergeable(path: Str) -> Bool {
  address.extension(path) is "html" | "htm" | "xhtml" | "css"
}

pub type Refusal = clash | past_limit

pub fn merge(base: [u8], client: [u8], build: [u8]) -> List<u8> {
  claim if succeeds {
    last sections(base, client, build, _) returned parts
      and result == parts.flat_map(part => part.with_clients_changes())
      and result == parts.flat_map(part => part.with_builds_changes())
  }

  join(sections(base, client, build, find_cuts(base, client, build)))
}

// A place in all three versions, in bytes.
data Cut { base: Int, client: Int, build: Int }

// Returns the start and the end of each piece that neither side has changed.
fn find_cuts(base: [u8], client: [u8], build: [u8]) -> List<Cut> {
  (in_base, in_client, in_build) = (boundaries(base), boundaries(client), boundaries(build))
  var numbers = Map<List<u8>, Item>()
  original = number_pieces(base, in_base, edit numbers)
  client_places = lineup.places(original, number_pieces(client, in_client, edit numbers))
  build_places = lineup.places(original, number_pieces(build, in_build, edit numbers))

  var cuts = List<Cut>()
  for piece in 0..original.size {
    theirs = client_places[piece] else continue
    ours = build_places[piece] else continue
    for end in 0..=1 {
      cuts.push(Cut {
        base: in_base[piece + end],
        client: in_client[theirs + end],
        build: in_build[ours + end],
      })
    }
  }

  cuts
}

// Returns where each piece starts, and where the last one ends.
fn boundaries(contents: [u8]) -> List<Int> {
  if contents.size > max_bytes { fail Refusal.past_limit }
  var found: List<Int> = [0]
  for at, byte in contents {
    if byte is '\n' | '>' | '}' or at == contents.size - 1 {
      if found.size > max_pieces { fail Refusal.past_limit }
      found.push(at + 1)
    }
  }

  found
}

fn number_pieces(contents: [u8], bounds: [Int], edit numbers: Map<List<u8>, Item>) -> List<Item> {
  List.filled_by(bounds.size - 1, piece => {
    unused = Item(numbers.size)
    copy numbers.get_or_insert(contents[bounds[piece]..bounds[piece + 1]], unused)
  })
}

// What each version has between two cuts.
data Section { base: [u8], client: [u8], build: [u8] }

fn sections(base: [u8], client: [u8], build: [u8], cuts: [Cut]) -> List<Section> {
  // Wherever the cuts are, no byte of any version is left out or taken twice.
  claim result.flat_map(part => part.base) == base
  claim result.flat_map(part => part.client) == client
  claim result.flat_map(part => part.build) == build

  var found = List<Section>(), from = Cut { base: 0, client: 0, build: 0 }
  for to in cuts {
    invariant 0 <= from.base <= base.size and found.flat_map(part => part.base) == base[..from.base]
    invariant 0 <= from.client <= client.size
      and found.flat_map(part => part.client) == client[..from.client]
    invariant 0 <= from.build <= build.size
      and found.flat_map(part => part.build) == build[..from.build]

    found.push(Section {
      base: base[from.base..to.base],
      client: client[from.client..to.client],
      build: build[from.build..to.build],
    })

    from = to
  }

  found.push(Section {
    base: base[from.base..],
    client: client[from.client..],
    build: build[from.build..],
  })

  found
}

fn join(parts: [Section]) -> List<u8> {
  // Where the client changed anything, the result has their version, and likewise for the build.
  claim if succeeds {
    result == parts.flat_map(part => part.with_clients_changes())
  }

  claim if succeeds { result == parts.flat_map(part => part.with_builds_changes()) }
  claim fails == any part in parts { part.with_clients_changes() != part.with_builds_changes() }

  var merged = List<u8>()
  for part in parts {
    if part.client == part.base {
      merged.extend(part.build)
    } else if part.build == part.base or part.build == part.client {
      merged.extend(part.client)
    } else {
      fail Refusal.clash
    }
  }

  merged
}

spec fn Section.with_clients_changes(self) -> [u8] {
  if @client != @base { @client } else { @build }
}

spec fn Section.with_builds_changes(self) -> [u8] {
  if @build != @base { @build } else { @client }
}
