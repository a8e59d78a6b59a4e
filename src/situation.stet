// All that a plan is made from.
import ./address { Home }
import ./chains { Source }
import ./document { Document, Version }
import ./etag { ETag }
import ./folders
import ./ledger { Ledger }
import ./live { Site }
import ./moves { Fate }
import ./page_uses { FarUses, PageUses }
import ./permit { Approval, Permit }
import ./skips { Skips }

// `hash` is none for a file that only concerns the client, such as a photo that they uploaded.
// It may be none for a skipped file too.
pub data HostedFile {
  etag: ETag,
  hash: Text?,
  document: Document,
  is_etag_assumed: Bool = false,       // its download had none, so this is the listing's
  contents: Frozen<List<u8>>? = none,  // only if a merge may need them
}

pub data Situation {
  built: Map<Text, Version>,
  hosted: Map<Text, HostedFile>,
  ledger: Ledger,
  fates: Map<Text, Fate> = Map(),
  approvals: List<Approval> = [],
  // Skipped files are still in `built` and `hosted`, since the rules go by what they refer to.
  skips: Skips = Skips(),
  // With --merge, the result for each built file that the client has edited, unless it's a
  // conflict.
  merged: Map<Text, Version> = Map(),
  clashes: Set<Text> = Set(),
  far_uses: FarUses = FarUses {},
}

// Works out what can't be known from one file: that a name with no last slash is a folder's, and
// what a file's names mean from the pages that use it.
pub fn Situation.resolve_names(edit self, home: Home) {
  names = Set.of(@built.keys() + @hosted.keys() + @fates.keys())
  @edit_documents((_, edit document) => document.add_last_slashes(names))

  var page_uses = PageUses(home.folder, names, @sources())
  @edit_documents((path, edit document) => page_uses.resolve(path, edit document))
  @far_uses = page_uses.far
}

// Every version of every file: the build's, a merge's result and the host's.
pub fn Situation.sources(self) -> List<Source> {
  var sources = List<Source>()
  for path, version in @built {
    sources.push(Source { path, document: version.document, is_withheld: @skips.covers(path) })
  }

  for path, version in @merged { sources.push(Source { path, document: version.document }) }
  for path, file in @hosted { sources.push(Source { path, document: file.document }) }
  sources
}

fn Situation.edit_documents(edit self, change: fn(Str, edit Document)) {
  for path, edit version in @built { change(path, edit version.document) }
  for path, edit version in @merged { change(path, edit version.document) }
  for path, edit file in @hosted { change(path, edit file.document) }
}

// The version that this release has for a file of the build: its merge, or else the build's own.
pub fn Situation.released(self, path: Str) -> read Version { @merged.get(path) else @built[path] }

// Whether the host has the released version of a file of the build.
pub fn Situation.is_live(self, path: Str) -> Bool { @is_hosted(path, @released(path)) }

pub fn Situation.is_hosted(self, path: Str, version: Version) -> Bool {
  @hosted.get(path)?.hash == version.hash
}

// The skipped files that are in the build.
pub fn Situation.skipped(self) -> List<Text> { @built.keys().filter(path => @skips.covers(path)) }

// The file that a name leads to in the build, if any.
pub fn Situation.built_page(self, name: Str) -> Text? {
  folders.find(name, file => @built.has(file))
}

pub fn Situation.live_site(self) -> Site {
  claim every path: Text {
    identical(result.files.get(path), @hosted.get(path)?.document)
  }

  Site(Map.of_pairs(@hosted.map((path, file) => (copy path, copy file.document))))
}

pub fn Situation.is_as_published(self, path: Str) -> Bool {
  @hosted.get(path) is some(file) and @ledger.etag(path) == file.etag
}

// Returns leave to change a file, or none if that would undo the client's work without approval.
pub fn Situation.permit(self, path: Str) -> Permit? {
  spec on_host = @hosted.get(path)?.etag
  claim (result is not none)
    == (permit.is_untouched(on_host, @ledger.published.get(path))
      or any given in @approvals { given.covers(path, on_host) })
  claim if result is some(leave) { leave.path == path and leave.expected == on_host }

  permit.grant(path, @hosted.get(path)?.etag, @ledger.published.get(path), @approvals)
}

// Returns leave to replace the client's version of a file with its merge, if it has one.
pub fn Situation.merge_permit(self, path: Str) -> Permit? {
  claim if result is some(leave) {
    @merged.has(path) and leave.path == path and leave.expected == @hosted.get(path)?.etag
  }

  if not @merged.has(path) { return none }
  permit.for_merge(path, try @hosted.get(path)?.etag)
}

// What the client did to a file that's in the publisher's way, and the approval that overrides it.
pub data Conflict { change: ClientChange, approval: Approval }

pub type ClientChange = added | edited | deleted | clashing

pub fn Situation.conflict(self, path: Str) -> Conflict {
  on_host = @hosted.get(path)?.etag
  change: ClientChange = if on_host is none {
    :deleted
  } else if @clashes.has(path) {
    :clashing
  } else if @ledger.published.has(path) {
    :edited
  } else {
    :added
  }

  Conflict { change, approval: permit.approval_for(path, on_host) }
}
