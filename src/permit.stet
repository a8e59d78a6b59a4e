// Decides whether a file on the host is the publisher's to change.
import codec
import sha256
import ./document { hash_of }
import ./etag { ETag }
import ./ledger { Published }

// The agency's consent to lose one version of one file, written as PATH@VERSION. If the client
// changes the file again, it no longer applies.
pub data Approval { path: Text, version: Text }

pub Approval is Shown {
  fn text(self) -> Text { "{@path}@{@version}" }
}

pub Approval is FromText {
  misfit = "must be PATH@VERSION, as the report gives it"

  fn read(text: Str) -> Approval? {
    (path, version) = text.cut_last('@')
    Approval { path, version: try version }
  }
}

// Whether an approval is for this file as it is on the host. It names a deletion by that word, and
// any other version by the first 12 hex digits of its ETag's SHA-256.
pub spec fn Approval.covers(self, path: Str, on_host: ETag?) -> Bool {
  @path == path and match on_host {
    some(etag) => @version.bytes == codec.hex(sha256.sha256(etag)).bytes[..12]
    none => @version == "deleted"
  }
}

// The approval that it takes to change a file that has this ETag, or that the client deleted.
pub fn approval_for(path: Str, on_host: ETag?) -> Approval {
  claim result.covers(path, on_host)

  etag = on_host else return Approval { path, version: "deleted" }
  Approval { path, version: hash_of(etag).first_bytes(12) }
}

// Leave to change one file, provided that it still has the ETag `expected`, or is still absent if
// that's none. Only `grant` and `for_merge` make one.
pub type Permit { pub readonly path: Text, pub readonly expected: ETag? }

// Whether the host has the very version that the publisher left there, or nothing if it left none.
pub spec fn is_untouched(on_host: ETag?, published: Published?) -> Bool {
  match on_host {
    some(etag) => published?.etag == etag
    none => published is none
  }
}

// `published` is the version that the publisher last left at `path`, if any.
pub fn grant(path: Str, on_host: ETag?, published: Published?, approvals: [Approval]) -> Permit? {
  claim (result is not none)
    == (is_untouched(on_host, published) or any given in approvals { given.covers(path, on_host) })
  claim if result is some(permit) { permit.path == path and permit.expected == on_host }

  // With no approval that names the file, the only version that can be lost is the publisher's.
  claim if result?.expected is some(lost) and not approvals.any(given => given.path == path) {
    published?.etag == lost
  }

  // Consent to put back a deleted file never costs the client a file that's there.
  claim if result?.expected is some(lost) and approvals.all(given => given.version == "deleted") {
    published?.etag == lost
  }

  is_changed = if on_host is none { published is not none } else { on_host != published?.etag }
  if is_changed and not approvals.has(approval_for(path, on_host)) { return none }
  Permit { path, expected: on_host }
}

// Leave to replace one version of a file with a merge that was made from it.
pub fn for_merge(path: Str, on_host: ETag) -> Permit { Permit { path, expected: on_host } }
