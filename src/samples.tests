// Builds situations from a few files' contents.
import ./address { Home }
import ./document { Version, hash_of }
import ./etag { ETag }
import ./ledger { Ledger, Published }
import ./moves { parse }
import ./scan
import ./situation { HostedFile, Situation }
import ./skips { Pattern, Skips }

pub fn home() -> Home {
  Home.parse("https://example.com") else panic("that's an address")
}

// The host has the `published` files, and then the client's on top of them.
pub fn situation_of(
  built: [(Str, Str)],
  published: [(Str, Str)] = [],
  by_client: [(Str, Str)] = [],
  moves: Str = "",
  merged: [(Str, Str)] = [],
  skip: List<Pattern> = [],
  address: Str = "https://example.com",
) -> Situation {
  site = Home.parse(address) else panic("that's an address")
  var situation = Situation {
    built: Map(),
    hosted: Map(),
    ledger: Ledger.new("host"),
    skips: Skips(skip),
  }

  for (path, contents) in built { situation.built[path] = version_of(site, path, contents) }
  for (path, contents) in published {
    situation.hosted[path] = hosted(site, path, contents, `"published"`)
    situation.ledger.record(path, Published { hash: hash_of(contents), etag: `"published"` })
  }

  for (path, contents) in by_client {
    situation.hosted[path] = hosted(site, path, contents, `"edited"`)
  }

  for (path, contents) in merged { situation.merged[path] = version_of(site, path, contents) }
  var lines = parse(moves, site, situation.built)
  situation.fates = lines.resolve(path => situation.hosted.has(path))
  situation.resolve_names(site)
  situation
}

pub fn redirect_to(href: Str) -> Text { "<meta http-equiv=refresh content=\"0; url={href}\">" }

fn version_of(site: Home, path: Str, contents: Str) -> Version {
  Version { hash: hash_of(contents), document: scan.scan(site, path, contents) }
}

fn hosted(site: Home, path: Str, contents: Str, take etag: ETag) -> HostedFile {
  version = version_of(site, path, contents)
  HostedFile { etag, hash: version.hash, document: version.document }
}
