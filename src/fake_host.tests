// A host that checks the rules after every change. It reads files in its own simple way, and uses
// none of the publisher's code.
import codec
import json
import url
import server/scenarios { FakeResponse, PeerRequest, Peers }

data StoredFile { contents: Text, etag: Text, is_clients: Bool }

// The ways in which real hosts differ.
pub type Quirk =
  | etags_follow_contents
  | no_etag_on_write
  | no_etag_on_download
  | discards(Text)
  | keeps_old_version(Text)
  | refuses_each_write_twice

// A change that the client makes in the middle of a run. With no contents, it's a deletion.
data Ambush { cue: Cue, path: Text, contents: Text? }

pub type Cue = before_any_write | before_download_of(Text) | after_write_of(Text)

pub shared type FakeHost {
  files: Map<Text, StoredFile> = Map(),
  versions: Int = 0,
  quirks: List<Quirk> = [],
  // The client's files that the test has approved losing.
  approved: Set<Text> = Set(),
  // What has to survive in each file that the test lets the publisher merge.
  marks: Map<Text, List<Text>> = Map(),
  writes: List<Text> = [],
  refusals: Int = 0,
  ambush: Ambush? = none,
  // Whether the next write is carried out, and then answered with an error.
  botches_next_reply: Bool = false,
  writes_allowed: Int? = none,
  // The pages that the release adds, which no menu may mention early.
  new_pages: List<Text> = [],
}

pub fn FakeHost.new() -> FakeHost { FakeHost {} }

pub FakeHost is Peers {
  fn respond(edit self, request: PeerRequest) -> FakeResponse {
    if request.header("authorization") != "Bearer placeholder-token" {
      return FakeResponse { status: 401 }
    }

    expect request.route[1] == "files"
    path = request.route[2..].join("/")
    if request.route[0] != "GET" { return @write(request, path) }
    if path.is_empty() { return FakeResponse { body: @listing() } }
    @spring_ambush(:before_download_of(path))
    file = @files.get(path) else return FakeResponse { status: 404 }
    if @quirks.has(:no_etag_on_download) { return FakeResponse { body: file.contents } }
    FakeResponse { headers: [("etag", file.etag)], body: file.contents }
  }
}

fn FakeHost.listing(self) -> Text {
  files =
    @files.map((path, file) => json.object().put("path", path).put("etag", file.etag).finish())
  json.object().raw_list("files", files).finish()
}

fn FakeHost.write(edit self, request: PeerRequest, path: Str) -> FakeResponse {
  @spring_ambush(:before_any_write)

  if @writes_allowed is some(limit) and @writes.size >= limit {
    return FakeResponse { status: 403 }
  }

  if @quirks.has(:refuses_each_write_twice) {
    @refusals = (@refusals + 1) % 3
    if @refusals > 0 {
      return FakeResponse { status: 429, headers: [("retry-after", "100")] }
    }
  }

  etag = @files.get(path)?.etag
  if request.header("if-match") is some(expected) and etag != expected
      or request.header("if-none-match") == "*" and etag is not none {
    return FakeResponse { status: 412 }
  }

  // Nothing of the client's is lost without approval.
  is_merge = @files.get(path)?.is_clients == true and not @approved.swap_remove(path)
  if is_merge {
    expect request.route[0] == "PUT" and @marks.has(path)
    expect @marks[path].filter(mark => not request.body.contains(mark)) == []
  } else {
    _ = @marks.swap_remove(path)
  }

  faults_before = @faults()
  @writes.push("{request.route[0]} {path}")
  var response = FakeResponse { status: 204 }
  if request.route[0] == "PUT" {
    // A page that visitors can already reach never links to a new one that isn't there yet.
    linked = targets(path, request.body, ["<a href=\""])
    expect etag is none or linked.all(page => @files.has(page) or not @new_pages.has(page))

    if not @quirks.has(:keeps_old_version(path)) {
      @store(path, request.body, is_clients: is_merge)
    }

    if not @quirks.has(:no_etag_on_write) { response.headers = [("etag", @files[path].etag)] }
    if @quirks.has(:discards(path)) { _ = @files.swap_remove(path) }
  } else {
    _ = @files.swap_remove(path)
  }

  // No page is left without an image or a style, and no redirect without a real page.
  expect @faults().filter(fault => not faults_before.has(fault)) == []

  @spring_ambush(:after_write_of(path))
  if replace(edit @botches_next_reply, false) { FakeResponse { status: 500 } } else { response }
}

fn FakeHost.spring_ambush(edit self, cue: Cue) {
  if @ambush?.cue != cue { return }
  Ambush { path, contents, .. } = @ambush.take() else return
  if contents is some(saved) { @client_saves(path, saved) } else { @client_deletes(path) }
}

fn FakeHost.store(edit self, path: Str, contents: Str, is_clients: Bool) {
  @versions += 1
  version = if @quirks.has(:etags_follow_contents) { codec.hex(contents) } else { "{@versions}" }
  @files[path] = StoredFile { contents, etag: "\"{version}\"", is_clients }
}

fn FakeHost.faults(self) -> List<Text> {
  var faults = List<Text>()
  for path, file in @files {
    for asset in targets(path, file.contents, ["src=\"", "stylesheet href=\"", "url(\""]) {
      if not @files.has(asset) { faults.push("{path} lacks {asset}") }
    }

    if @redirect(path) is some(page) and (not @files.has(page) or @redirect(page) is not none) {
      faults.push("{path} doesn't reach a page at {page}")
    }
  }

  faults
}

// Returns the files whose addresses follow one of `markers`, up to a closing quote.
fn targets(path: Str, contents: Str, markers: [Str]) -> List<Text> {
  markers.flat_map(marker => {
    contents.split_text(marker).list()[1..].filter_map(rest => {
      if rest.starts_with("data:") { return none }
      address = url.resolve("http://site/{path}", rest.cut('"').0) else panic("it's an address")
      file = address.trim_prefix("http://site/")
      if address.ends_with("/") { "{file}index.html" } else { file }
    })
  })
}

// ## For a test to look at and change

pub fn FakeHost.contents(self, path: Str) -> Text? { @files.get(path)?.contents }

pub fn FakeHost.paths(self) -> List<Text> { @files.keys().sorted() }

pub fn FakeHost.redirect(self, path: Str) -> Text? {
  targets(path, try @contents(path), ["0; url="]).first()
}

// Returns the writes that have been made since it was last asked.
pub fn FakeHost.take_writes(edit self) -> List<Text> { replace(edit @writes, []) }

pub fn FakeHost.refuse_writes_after(edit self, count: Int?) { @writes_allowed = count }

pub fn FakeHost.add_quirk(edit self, take quirk: Quirk) { @quirks.push(quirk) }

pub fn FakeHost.has_quirk(self, quirk: Quirk) -> Bool { @quirks.has(quirk) }

pub fn FakeHost.botch_next_reply(edit self) { @botches_next_reply = true }

pub fn FakeHost.expect_new_pages(edit self, take pages: List<Text>) { @new_pages = pages }

// Returns the files that a file on the host links to.
pub fn FakeHost.linked(self) -> List<Text> {
  @files.map((path, file) => targets(path, file.contents, ["<a href=\""])).join([])
}

// The contents stay as they are, as when the host is restored from a backup.
pub fn FakeHost.renew_etags(edit self) {
  for path, file in copy @files { @store(path, file.contents, file.is_clients) }
}

pub fn FakeHost.client_saves(edit self, path: Str, contents: Str) {
  @store(path, contents, is_clients: true)
}

// From now on the file may be overwritten, but only by a version that has `mark` in it.
pub fn FakeHost.allow_merge(edit self, path: Str, mark: Str) {
  @marks.get_or_insert(path, []).push(mark)
}

pub fn FakeHost.client_saves_during_run(
  edit self,
  path: Str,
  contents: Str,
  take cue: Cue = :before_any_write,
) {
  @ambush = Ambush { cue, path, contents }
}

pub fn FakeHost.client_deletes_during_run(edit self, path: Str, take cue: Cue) {
  @ambush = Ambush { cue, path, contents: none }
}

pub fn FakeHost.client_deletes(edit self, path: Str) { _ = @files.swap_remove(path) }

pub fn FakeHost.approve_losing(edit self, path: Str) { @approved.add(path) }
