// Decides which of a release's files can't go up, and why. A file is held if the site's rules
// refuse it, if it waits for a skipped file, or if it waits for another that's held.
import ./document { Document }
import ./folders
import ./kinds
import ./live { Obstacle, Site }
import ./order { Order }
import ./situation { Situation }

pub type Hold = blocked(Obstacle) | waits_for(Text)

// `changes` has what is to be put at each path of `site`, and `sequence` is their `order`'s.
pub fn find(
  situation: Situation,
  site: Site,
  changes: Map<Text, Document>,
  order: Order,
  sequence: [Text],
) -> Map<Text, Hold> {
  release = Release(situation, site, changes)
  var held = Map<Text, Hold>(), rehearsal = copy site
  for path in sequence {
    if rehearsal.obstacle_to_put(path, changes[path]) is some(obstacle) {
      held[path] = release.hold_for(obstacle, held)
    } else if release.awaited_skip(changes[path]) is some(file) {
      held[path] = :waits_for(file)
    } else {
      rehearsal.put(path, changes[path])
    }
  }

  waiting = order.waiting_for(held.keys(), (menu, file) => release.names_on_site(menu, file))
  for path, cause in waiting { held[path] = :waits_for(cause) }
  held
}

type Release {
  site: read Site,
  changes: read Map<Text, Document>,
  withheld: Set<Text>,  // the skipped files that are in the build, and that the host lacks
  withheld_new_pages: Set<Text>,
}

fn Release.new(situation: Situation, site: Site, changes: Map<Text, Document>) -> Release {
  withheld = Set.of(situation.skipped().filter(path => not situation.hosted.has(path)))

  // A page that the client deleted isn't new.
  withheld_new_pages =
    withheld.filter(path => kinds.is_page(path) and not situation.ledger.published.has(path))
  Release { site, changes, withheld, withheld_new_pages }
}

// Whether the site would have a file if nothing were held.
fn Release.has(self, file: Str) -> Bool { @changes.has(file) or @site.files.has(file) }

fn Release.file_for(self, name: Str) -> Text { folders.file_for(name, file => @has(file)) }

// Where the obstacle is a folder, this names the page that the release would have it show.
fn Release.hold_for(self, obstacle: Obstacle, held: Map<Text, Hold>) -> Hold {
  :lacks(name) | :no_real_page(name) = obstacle else return :blocked(obstacle)
  other = @file_for(name)
  if held.has(other) { return :waits_for(other) }
  :blocked(if obstacle is :lacks(_) { :lacks(other) } else { :no_real_page(other) })
}

// Returns a withheld file that a document waits for. A menu waits for a new page, and a server page
// for whatever its tags load.
fn Release.awaited_skip(self, document: Document) -> Text? {
  if @withheld.is_empty() { return none }
  named =
    (document.links.keys() + document.mentions.keys()).filter(name => document.names_on_site(name))
  loaded = document.mentions.filter((_, mention) => mention.is_loaded).keys()
  @first_lacking(named, @withheld_new_pages) else @first_lacking(loaded, @withheld)
}

// Returns the first of `files` that a name leads to. A folder that has another page lacks nothing.
fn Release.first_lacking(self, names: [Text], files: Set<Text>) -> Text? {
  for name in names {
    meant = folders.find(name, file => files.has(file)) else continue
    if not @has(@file_for(name)) { return meant }
  }

  none
}

// Whether a menu names a file or its folder, other than in an address on another site. Such an
// address has a say in the order, but never holds anything.
fn Release.names_on_site(self, menu: Str, file: Str) -> Bool {
  [file, folders.folder_for(file) else file].any(name => {
    @changes[menu].names_on_site(name) and @file_for(name) == file
  })
}
