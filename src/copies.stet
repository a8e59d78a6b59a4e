// The folder where `plan --copies` saves the versions behind each conflict.
//
// The survey writes what it downloads to downloads/, and the plan then picks from those. So a copy
// is the very version that was judged, though the client goes on editing, and it may have any size.
import io
import ./document { hash_of }
import ./failure { Failure }

pub type Copies { folder: Path }

// Refuses a folder that can't be used, and makes nothing yet.
pub fn Copies.new(folder: Path, build_folder: Path) -> Copies {
  {
    if io.is_within(folder, build_folder) {
      fail Failure.bad_input("the --copies folder is inside the build, and would be published")
    }

    stat = io.stat(folder) else return Copies { folder }
    if stat.kind is not :folder or not io.list_names(folder).is_empty() {
      fail Failure.bad_input("--copies has to name a new folder, or an empty one")
    }
  } catch io.Error(e) {
    // If there's no such folder, and it can't be made, that's reported with the first copy.
    if e.reason is not :not_folder { fail Failure.stopped("can't use the --copies folder: {e}") }
  }

  Copies { folder }
}

// Where one download is being written. `path` is its name on the host.
pub type Draft { path: Text, file: io.File }

pub fn Copies.draft(self, path: Str) -> Draft {
  name = draft_name(path)
  file = @open_for(name).create_new(name, replacing: none) catch e { fail unsaved(path, e) }
  Draft { path, file }
}

// Call this before each try at the download.
pub fn Draft.clear(self) {
  @file.resize(0) catch e { fail unsaved(@path, e) }
}

pub fn Draft.write_at(self, at: Size, piece: [u8]) {
  @file.write_at(at, piece) catch e { fail unsaved(@path, e) }
}

// Keeps the download of `path`. Once its conflict is approved, this may be the only copy of it.
pub fn Copies.save_client(self, path: Str) {
  name = "client/{path}"
  {
    folder = @open_for(name)
    folder.sync(draft_name(path))
    folder.rename_new(draft_name(path), name)
  } catch e {
    fail unsaved(path, e)
  }
}

pub fn Copies.save_base(self, path: Str, contents: [u8]) {
  name = "base/{path}"
  @open_for(name).save_new(name, contents) catch e { fail unsaved(path, e) }
}

pub fn Copies.drop_drafts(self) {
  io.remove_tree("{@folder}/downloads", durable: false) catch e {
    fail Failure.stopped("can't tidy the --copies folder: {e}")
  }
}

// The host chooses the names. An io.Folder refuses any that would leave it, and follows no link.
fn Copies.open_for(self, name: Str) -> io.Folder {
  folder = io.Folder.open_or_create(@folder)
  folder.make_folders(name.cut_last('/').0)
  folder
}

fn draft_name(path: Str) -> Text { "downloads/{hash_of(path)}" }

fn unsaved(path: Str, error: io.Error) -> Failure {
  :stopped("can't save a copy of {path}: {error}")
}
