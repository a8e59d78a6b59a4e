// All that a plan is made from.
import ./document { Document, Version }
import ./folders
import ./ledger { Ledger }
import ./live { Site }
import ./moves { Fate }
import ./permit { Approval, ETag, Permit }
import ./script_names { ScriptNames }

// `hash` is none for a file that only concerns the client, such as a photo that they uploaded.
pub data HostedFile { etag: ETag, hash: Text?, document: Document }

pub data Situation {
  built: Map<Text, Version>,
  hosted: Map<Text, HostedFile>,
  ledger: Ledger,
  fates: Map<Text, Fate> = Map(),
  approvals: List<Approval> = [],
}

// Works out what can't be known from one file: that a name with no last slash is a folder's, and
// what a script's names mean from the pages that run it.
pub fn Situation.resolve_names(edit self) {
  names = Set.of(@built.keys() + @hosted.keys() + @fates.keys())
  for _, edit version in @built { version.document.add_last_slashes(names) }
  for _, edit file in @hosted { file.document.add_last_slashes(names) }

  var script_names = ScriptNames(names)
  for path, version in @built { script_names.note_uses(path, version.document) }
  for path, file in @hosted { script_names.note_uses(path, file.document) }
  for path, edit version in @built { script_names.resolve(path, edit version.document) }
  for path, edit file in @hosted { script_names.resolve(path, edit file.document) }
}

// The file that a name leads to in the build, if any.
pub fn Situation.built_page(self, name: Str) -> Text? {
  folders.find(name, file => @built.has(file))
}

pub fn Situation.live_site(self) -> Site {
  claim every path: Text {
    identical(result.files.get(path), @hosted.get(path)?.document)
  }

  Site(Map.of_pairs(@hosted.map((path, file) => (copy path, copy file.document))))
}

pub fn Situation.is_as_published(self, path: Str) -> Bool {
  @hosted.get(path) is some(file) and @ledger.etag(path) == file.etag
}

// Returns leave to change a file, or none if that would undo the client's work without approval.
pub fn Situation.permit(self, path: Str) -> Permit? {
  spec on_host = @hosted.get(path)?.etag
  claim (result is not none)
    == (permit.is_untouched(on_host, @ledger.published.get(path))
      or any given in @approvals { given.covers(path, on_host) })
  claim if result is some(leave) { leave.path == path and leave.expected == on_host }

  permit.grant(path, @hosted.get(path)?.etag, @ledger.published.get(path), @approvals)
}

// What the client did to a file that's in the publisher's way, and the approval that overrides it.
pub data Conflict { change: ClientChange, approval: Approval }

pub type ClientChange = added | edited | deleted

pub fn Situation.conflict(self, path: Str) -> Conflict {
  on_host = @hosted.get(path)?.etag
  change: ClientChange = if on_host is none {
    :deleted
  } else if @ledger.published.has(path) {
    :edited
  } else {
    :added
  }

  Conflict { change, approval: permit.approval_for(path, on_host) }
}
