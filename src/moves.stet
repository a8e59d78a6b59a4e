// The moves file, in which the agency says what became of pages that have left the build.
//
//     about.html -> /team/
//     sale.html -> gone
import ./address { Home }
import ./document { Version }
import ./failure { Failure }
import ./folders
import ./kinds
import ./media

pub type Fate = moved_to(Text) | gone

// Until the host has been surveyed, either side of a move may still be a folder.
pub type Moves { lines: List<Move> = [] }

data Move {
  line_number: Int,
  from: Text,
  fate: Fate,
  // Addresses such as /v1.2 and /menu.docx, which are only folders if they have a page.
  unsure: List<Text> = [],
}

// Finds every mistake that doesn't depend on the host. The file only has to list a release's own
// moves, but may go on listing earlier ones.
pub fn parse(text: Str, home: Home, built: Map<Text, Version>) -> Moves {
  claim terminates

  var moves = Moves {}, fates = Map<Text, Fate>()
  for index, line in text.trim_prefix("\u{feff}").lines() {
    if line.is_blank() or line.trim().starts_with("#") { continue }
    {
      move = parse_line(line, index + 1, home, built)
      add_fate(edit fates, move)
      moves.lines.push(move)
    } catch mistake {
      fail mistake.on_line(index + 1)
    }
  }

  moves
}

// Every page that may turn out to be on the left of a move.
pub fn Moves.paths(self) -> List<Text> { @lines.flat_map(move => folders.meanings(move.from)) }

// Returns the fate of each old page. A folder is replaced for good by the page that it shows, or a
// run that retired one index page would go on to take the next.
pub fn Moves.resolve(edit self, is_hosted: fn(Str) -> Bool) -> Map<Text, Fate> {
  claim terminates

  old_pages = Set.of(@lines.map(move => copy move.from))
  new_pages =
    Set.of(@lines.filter_map(move => if move.fate is :moved_to(to) { copy to } else { none }))
  var fates = Map<Text, Fate>()
  for edit move in @lines {
    {
      for name in replace(edit move.unsure, []) {
        if folders.find("{name}/", is_hosted) is none { fail not_a_page(name) }
      }

      move.from = page_for(move.from, is_hosted, new_pages)
      if move.fate is :moved_to(to) { move.fate = :moved_to(page_for(to, is_hosted, old_pages)) }
      add_fate(edit fates, move)
    } catch mistake {
      fail mistake.on_line(move.line_number)
    }
  }

  fates
}

data Mistake { message: Text }

fn Mistake.on_line(self, number: Int) -> Failure {
  :bad_input("line {number} of the moves file: {@message}")
}

fn not_a_page(href: Str) -> Mistake {
  Mistake { message: "\"{href}\" isn't the address of a whole HTML page" }
}

fn parse_line(line: Str, line_number: Int, home: Home, built: Map<Text, Version>) -> Move {
  (left, some(right)) = line.cut_text("->")
    else fail Mistake { message: "expected OLD -> NEW, or OLD -> gone" }
  var unsure = List<Text>()
  from = name_at(left.trim(), home, built, edit unsure)
  var fate = Fate.gone
  if right.trim() != "gone" {
    to = name_at(right.trim(), home, built, edit unsure)
    fate = :moved_to(folders.find(to, file => built.has(file)) else to)
  }

  if folders.find(from, file => built.has(file)) is some(page) {
    fail Mistake { message: "{page} is still in the build" }
  }

  Move { line_number, from, fate, unsure }
}

// An address is written as a link on the front page would be. It's a page's, or else a folder's.
fn name_at(href: Str, home: Home, built: Map<Text, Version>, edit unsure: List<Text>) -> Text {
  location = home.location_of("").follow(href).map(found => home.target(found))
  some(:file(name)) = location else fail Mistake { message: "{href} isn't on this site" }
  if href.is_empty() or href.has('#') or href.has('?') { fail not_a_page(href) }
  if kinds.is_page(name) or folders.is_folder(name) { return name }
  folder = "{name}/"
  if address.extension(name).is_empty()
      or folders.find(folder, file => built.has(file)) is not none {
    return folder
  }

  if media.media_type(name) is not none { fail not_a_page(href) }
  unsure.push(name)
  folder
}

// Where the host has no page in a folder, the other side of another move may say which it had.
fn page_for(name: Str, is_hosted: fn(Str) -> Bool, named: Set<Text>) -> Text {
  folders.find(name, is_hosted) else folders.file_for(name, file => named.has(file))
}

fn add_fate(edit fates: Map<Text, Fate>, move: Move) {
  page = folders.meanings(move.from)[0]
  if fates.has(move.from) { fail Mistake { message: "{page} is listed twice" } }
  if leads_to(fates, move.fate, move.from) {
    fail Mistake { message: "{page} would lead back to itself" }
  }

  fates[move.from] = move.fate
}

// `fates` has no cycle, so a chain goes through each of them at most once.
fn leads_to(fates: Map<Text, Fate>, start: Fate, page: Str) -> Bool {
  var fate = copy start
  for _ in 0..=fates.size {
    :moved_to(next) = fate else return false
    if next == page { return true }
    fate = fates.get(next) else return false
  }

  false
}
