// Combines this release's moves with the redirects that are already on the host.
//
// A redirect is a small page at the old address, so the host itself is the record of earlier
// releases' redirects.
import ./address
import ./document { Document, Version, hash_of }
import ./folders
import ./kinds
import ./moves { Fate }
import ./renames
import ./situation { Situation }

pub data Redirects {
  // The redirects that are missing from the host, or that have to lead somewhere else.
  wanted: Map<Text, Version> = Map(),
  // The addresses that are gone, or that lead to one that is.
  gone: Set<Text> = Set(),
  // For each redirect that's gone, and whose page is moving, what it becomes if it has to wait.
  stopgaps: Map<Text, Version> = Map(),
}

pub fn plan(situation: Situation) -> Redirects {
  claim every path in result.gone { may_be_gone(situation, path) }

  routes = Routes(situation)
  var redirects = Redirects {}
  for path, fate in routes.fates {
    is_asked_for = situation.fates.has(path)
    match routes.final_fate(path) else fate {
      :moved_to(page) => if not routes.is_in_place(path, page, is_asked_for) {
        redirects.wanted[path] = redirect_page(path, page)
      }
      :gone => redirects.gone.add(path)
    }
  }

  for path in redirects.gone {
    redirects.stopgaps[path] = routes.stopgap(path) else continue
  }

  redirects
}

// Where each old address leads once this release is out.
type Routes {
  situation: read Situation,
  fates: Map<Text, Fate>,  // the next step from each
  // The pages that are gone, which only matters for what their folders show.
  leaving: Set<Text> = Set(),
}

fn Routes.new(situation: Situation) -> Routes {
  routes = Routes { situation, fates: all_fates(situation) }
  leaving = Set.of(routes.fates.keys().filter(path => routes.final_fate(path) == :gone))
  Routes { ..routes, leaving }
}

// Follows the moves from `start` to their end. Returns none if they go round in a circle.
fn Routes.final_fate(self, start: Str) -> Fate? {
  claim if result is some(:gone) {
    any _, fate in @fates { fate is :gone }
  }

  var at = Text(start), visited = Set<Text>()
  while visited.add(at) {
    decreases (@situation.built.keys() + @fates.keys()).count(path => not visited.has(path))

    // A site generator can write redirects of its own.
    if @situation.built.get(at)?.document.destination() is some(next) {
      at = @next_page(next)
      continue
    }

    match @fates.get(at) {
      some(:moved_to(next)) => at = @next_page(next)
      some(:gone) => return :gone
      none => return :moved_to(at)
    }
  }

  none
}

// Returns a redirect to wherever the page that `path` now leads to is moving, if it is.
fn Routes.stopgap(self, path: Str) -> Version? {
  name = try @situation.hosted.get(path)?.document.destination()
  some(:moved_to(page)) = @final_fate(@next_page(name)) else return none
  if @is_in_place(path, page, is_asked_for: false) { return none }
  redirect_page(path, page)
}

// Whether the host's redirect at `path` can stay as it is, for one that has to lead to `page`.
fn Routes.is_in_place(self, path: Str, page: Str, is_asked_for: Bool) -> Bool {
  name = @situation.hosted.get(path)?.document.destination() else return false
  if name == page { return true }

  // A redirect to a folder can wait for the folder to show the page, unless a move asks for that
  // page, or the folder could come to show the redirect itself.
  can_wait = not is_asked_for and folders.folder_for(path) != name
  shows_it = folders.find(name, file => @situation.hosted.has(file)) == page
  @next_page(name) == page and (shows_it or can_wait)
}

// Returns the file that a name leads to once this release is out. A folder's page that's gone gives
// way to the build's own. Otherwise it takes the redirects to the folder with it.
fn Routes.next_page(self, name: Str) -> Text {
  has_successor = @situation.built_page(name) is not none
  found = folders.find(name, file => {
    if @leaving.has(file) { return @situation.hosted.has(file) and not has_successor }
    @situation.built.has(file) or @situation.hosted.has(file) or @fates.has(file)
  })

  found else folders.file_for(name, file => @leaving.has(file))
}

// Nothing is gone unless the moves file says that something is. Even then, an address has to be in
// that file, or be a redirect, or have its contents at another address in the build.
pub spec fn may_be_gone(situation: Situation, path: Text) -> Bool {
  (any _, fate in situation.fates { fate is :gone })
    and (situation.fates.has(path) or leads_elsewhere(situation, path))
}

spec fn leads_elsewhere(situation: Situation, path: Text) -> Bool {
  file = situation.hosted.get(path) else return false
  file.document.redirect is not none
    or any _, version in situation.built { version.hash == file.hash }
}

// Returns the next step from each old address. What the agency says overrides what the host has.
fn all_fates(situation: Situation) -> Map<Text, Fate> {
  claim every path, fate in result {
    situation.fates.get(path) == fate or (fate is :moved_to(_) and leads_elsewhere(situation, path))
  }

  var fates = copy situation.fates
  renamed = renames.find(situation)
  for path, file in situation.hosted {
    if situation.built.has(path) or fates.has(path) { continue }
    if file.document.redirect is some(redirect) {
      if redirect is :to(page) { fates[path] = :moved_to(page) }
    } else if renamed.get(path) is some(page) {
      fates[path] = :moved_to(page)
    }
  }

  fates
}

fn redirect_page(path: Str, page: Str) -> Version {
  claim result.document.redirects_to(page)

  href = address.relative_href(path, page)  // It's percent-encoded, so it's safe in an attribute.
  contents = if kinds.of(path) is :xhtml { xhtml_to(href) } else { html_to(href) }
  Version {
    hash: hash_of(contents),
    document: Document { redirect: :to(page) },
    generated: contents.into_bytes(),
  }
}

fn html_to(href: Str) -> Text {
  """
    <!doctype html>
    <meta charset="utf-8">
    <title>Moved</title>
    <meta http-equiv="refresh" content="0; url={href}">
    <link rel="canonical" href="{href}">
    <p>This page has <a href="{href}">moved</a>.</p>

    """
}

fn xhtml_to(href: Str) -> Text {
  """
    <!DOCTYPE html>
    <html xmlns="http://www.w3.org/1999/xhtml">
    <head>
    <title>Moved</title>
    <meta http-equiv="refresh" content="0; url={href}"/>
    <link rel="canonical" href="{href}"/>
    </head>
    <body><p>This page has <a href="{href}">moved</a>.</p></body>
    </html>

    """
}
