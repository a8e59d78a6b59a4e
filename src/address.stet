// Turns the addresses that pages contain into the site's files, and back.
//
// A file is named by its path below the top of the site, decoded and with no leading slash, as in
// "team/our people.html". A folder's name is as folders.stet gives it.
import url

// Where visitors find the site. `folder` begins and ends with a slash.
pub type Home { host: Text, pub readonly folder: Text }

// Reads an address such as https://example.com/shop/.
pub fn Home.parse(address: Str) -> Home? {
  parts = try url.parse(address)
  if not is_web_scheme(try parts.normalized_scheme()) { return none }
  host = try parts.normalized_host()
  Home { host: comparable_host(host), folder: "{decoded(parts.path).trim_suffix("/")}/" }
}

pub fn Home.is_at(self, authority: Str) -> Bool { comparable_host(authority) == @host }

// An address with no query or fragment. `path` begins with a slash, and is still percent-encoded.
pub type Location { pub readonly host: Text, path: Text }

// The decoded path of the folder that it's in.
pub fn Location.folder(self) -> Text { "{decoded(@path.cut_last('/').0)}/" }

// The file or folder that an address names. `perhaps` is for an address on another host, which
// could be another name for this site.
pub type Target = file(Text) | perhaps(Text) | outside

pub fn Home.location_of(self, file: Str) -> Location {
  Location { host: @host, path: encoded("{@folder}{file}") }
}

// Returns an href that means, from any file, what `href` means from the top of the site. It never
// leads above the top.
pub fn Home.from_top(self, href: Str) -> Text {
  encoded(@folder) + url.remove_dot_segments("/{href}").trim_prefix("/")
}

pub fn Home.target(self, location: Location) -> Target {
  path = decoded(location.path)
  below = path.strip_prefix(@folder) else if "{path}/" == @folder { "" } else { return :outside }

  // Servers ignore a doubled slash.
  var file = below.split('/').filter(name => not name.is_empty()).join("/")
  if path.ends_with("/") and not file.is_empty() { file += "/" }

  if location.host == @host { :file(file) } else { :perhaps(file) }
}

// Resolves an href as a browser does. Returns none for one that isn't on the web, such as a mailto:
// or a data: address.
pub fn Location.follow(self, href: Str) -> Location? {
  var cleaned: Text = href.trim().cut('#').0.cut('?').0.replace("\\", "/")
  for ignored in ["\t", "\n", "\r"] { cleaned = cleaned.replace(ignored, "") }

  (scheme, reference) = split_scheme(cleaned)
  if scheme is some(name) and not is_web_scheme(name.lower_ascii()) { return none }

  if reference.strip_prefix("//") is some(rest) {
    (authority, path) = rest[rest.skip(0, "/")..].cut('/')
    return Location {
      host: comparable_host(authority),
      path: url.remove_dot_segments("/{path else ""}"),
    }
  }

  if reference.is_empty() { return self }
  folder = if reference.starts_with("/") { "" } else { "{@path.cut_last('/').0}/" }
  Location { host: @host, path: url.remove_dot_segments("{folder}{reference}") }
}

pub fn is_on_web(href: Str) -> Bool { Location { host: "", path: "/" }.follow(href) is not none }

// Returns the href by which the file `from` reaches the file `to`, wherever the site is hosted.
pub fn relative_href(from: Str, to: Str) -> Text {
  var up = from.split('/').list(), down = to.split('/').list(), shared_folders = 0
  while shared_folders < min(up.size, down.size) - 1
      and up[shared_folders] == down[shared_folders] {
    shared_folders += 1
  }

  // No other index page is sure to be the one that its folder shows.
  if down.last() == "index.html" { down[down.size - 1] = "" }
  href = "../".repeat(up.size - 1 - shared_folders) + encoded(down[shared_folders..].join("/"))
  if href.is_empty() { "./" } else { href }
}

// Returns what follows the last dot in a file's name, in lower case, or "" if it has no dot.
pub fn extension(file: Str) -> Text {
  name = file.cut_last('/').1 else file
  (name.cut_last('.').1 else "").lower_ascii()
}

fn is_web_scheme(scheme: Str) -> Bool { scheme is "http" | "https" }

fn split_scheme(href: Str) -> (Str?, Str) {
  (name, some(rest)) = href.cut(':') else return (none, href)
  is_scheme = not name.is_empty()
    and name[0].is_letter()
    and name.bytes.all(byte => byte.is_letter() or byte.is_digit() or byte is '+' | '-' | '.')
  if is_scheme { (name, rest) } else { (none, href) }
}

// A site answers to its name in any case, and with or without www or a port.
fn comparable_host(authority: Str) -> Text {
  host = authority.cut_last('@').1 else authority
  host.cut(':').0.lower_ascii().trim_prefix("www.").trim_suffix(".")
}

fn encoded(path: Str) -> Text { path.split('/').map(name => name.percent_encode()).join("/") }

// A name whose % begins no escape, as in 100%.png, stands for itself.
fn decoded(path: Str) -> Text {
  path.split('/').map(name => name.percent_decode() else name).join("/")
}
