// Finds the pages that have only been renamed, which needn't be listed in the moves file.
import ./document { Document }
import ./folders
import ./kinds
import ./situation { Situation }

// Returns the new address of each published page that has left the build, if exactly one built page
// has its contents.
pub fn find(situation: Situation) -> Map<Text, Text> {
  claim every path, _ in result {
    any _, version in situation.built { version.hash == situation.hosted.get(path)?.hash }
  }

  built_pages = situation.built.keys()
    .filter(path => kinds.is_page(path))
    .group_by(path => copy situation.built[path].hash)
  irreplaceable = irreplaceable_pages(situation)
  var renames = Map<Text, Text>()
  for path, file in situation.hosted {
    if situation.built.has(path) or irreplaceable.has(path) { continue }
    if not kinds.is_page(path) or not situation.is_as_published(path) { continue }
    if built_pages.get(file.hash else continue) is some([twin]) { renames[path] = twin }
  }

  renames
}

// A redirect can't stand in for a server page that's used as an image, a stylesheet, an include or
// a form's action. Only a link is sure to be none of those. Nor can it stand in for any page that
// code names, since that may include it in another.
fn irreplaceable_pages(situation: Situation) -> Set<Text> {
  var pages = copy situation.far_uses.pages_in_code
  for source in situation.sources() { pages.extend(pages_used_by(source.document)) }
  pages
}

fn pages_used_by(document: Document) -> List<Text> {
  if document.redirect is not none { return [] }
  var pages = (document.needs.keys() + document.mentions.keys())
    .flat_map(name => folders.meanings(name))
    .filter(file => kinds.is_server_page(file))
  for name, mention in document.mentions {
    if mention.is_named_by_code(name) { pages.extend(folders.meanings(name)) }
  }

  pages
}
