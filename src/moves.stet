// The moves file, in which the agency says what became of pages that have left the build.
//
//     about.html -> /team/
//     sale.html -> gone
import ./address { Home }
import ./document { Version }
import ./failure { Failure }
import ./folders

pub type Fate = moved_to(Text) | gone

// Returns the fate of each old page. The file only has to list a release's own moves, but may go on
// listing earlier ones.
pub fn parse(text: Str, home: Home, built: Map<Text, Version>) -> Map<Text, Fate> {
  claim terminates

  var fates = Map<Text, Fate>()
  for index, line in text.trim_prefix("\u{feff}").lines() {
    if line.is_blank() or line.trim().starts_with("#") { continue }
    add_line(edit fates, line, home, built) catch mistake {
      fail Failure.bad_input("line {index + 1} of the moves file: {mistake.message}")
    }
  }

  fates
}

data Mistake { message: Text }

fn add_line(edit fates: Map<Text, Fate>, line: Str, home: Home, built: Map<Text, Version>) {
  (from, some(to)) = line.cut_text("->")
    else fail Mistake { message: "expected OLD -> NEW, or OLD -> gone" }
  page = page_at(from.trim(), home)
  fate: Fate = if to.trim() == "gone" { :gone } else { :moved_to(page_at(to.trim(), home)) }

  if built.has(page) { fail Mistake { message: "{page} is still in the build" } }
  if fates.has(page) { fail Mistake { message: "{page} is listed twice" } }
  if leads_to(fates, fate, page) { fail Mistake { message: "{page} would lead back to itself" } }
  fates[page] = fate
}

// An address is written as a link on the front page would be. One with no extension is a folder.
fn page_at(href: Str, home: Home) -> Text {
  location = home.location_of("").follow(href).map(found => home.target(found))
  some(:file(name)) = location else fail Mistake { message: "{href} isn't on this site" }
  is_bare_folder = address.extension(name).is_empty() and not folders.is_folder(name)
  file = folders.meanings(if is_bare_folder { "{name}/" } else { name })[0]
  if href.is_empty() or href.has('#') or href.has('?') or not address.is_page(file) {
    fail Mistake { message: "\"{href}\" isn't the address of a whole HTML page" }
  }

  file
}

// `fates` has no cycle, so a chain goes through each of them at most once.
fn leads_to(fates: Map<Text, Fate>, start: Fate, page: Str) -> Bool {
  var fate = copy start
  for _ in 0..=fates.size {
    :moved_to(next) = fate else return false
    if next == page { return true }
    fate = fates.get(next) else return false
  }

  false
}
