// The hosting service's HTTP interface, which changes one file at a time.
import backoff
import codec
import json { Json }
import sha256
import streams
import system
import tasks
import web
import ./copies { Draft }
import ./etag { ETag }
import ./failure { Failure }
import ./media
import ./permit { Permit }

// How long a listing or a download may take, with all of its tries.
pub type TimeLimit = Duration where it > 0s, "has to be longer than 0s"

pub type Host { api: web.Client, time_limit: TimeLimit }

const max_silence = 60s

// The most of a reply that's kept in memory.
pub const max_kept_mib = 256

const retry = web.Retry { max_attempts: 5, first_delay: 500ms, statuses: [429, 500, 502, 503, 504] }

// The token goes only to this URL's host.
pub fn at(url: Url, time_limit: TimeLimit) -> Host {
  auth = web.bearer_from_env("HOST_TOKEN", url)
  Host { api: web.Client { site: web.site(url), auth, timeout: max_silence, retry }, time_limit }
}

pub data ListedFile { path: Text, etag: ETag }

data Listing { files: List<ListedFile> }
Listing is Json

// Returns every file on the host.
pub fn Host.list(self) -> List<ListedFile> {
  body = @in_time("list the host's files", () => {
    @read("/files", keeps_contents: true, draft: none) catch web.SendResult(result) {
      fail Failure.stopped("can't list the host's files: {describe_read(result)}")
    }
  })

  listing = json.decode<Listing>(body.contents) catch e {
    fail Failure.stopped("can't understand the host's list of files: {e}")
  }

  listing.files
}

pub data Download {
  etag: ETag?,
  hash: Text,
  contents: List<u8>,        // empty unless it was asked for
  may_be_cut: Bool = false,  // it had no length, so a lost connection would look like its end
}

// Returns the file as it is now, or none if the host says that there's no such file. Its contents
// are written to `draft` too.
pub fn Host.download(
  self,
  path: Str,
  keeps_contents: Bool,
  draft: read Draft? = none,
) -> Download? {
  @in_time("download {path}", () => @download_whole(path, keeps_contents, draft))
}

// Part of a page would seem to need less than it does, so one that may be cut has to come out the
// same twice.
fn Host.download_whole(self, path: Str, keeps_contents: Bool, draft: read Draft?) -> Download? {
  url = url_of(path)
  var last_hash: Text? = none
  for _ in 0..4 {
    download = @read(url, keeps_contents, draft) catch web.SendResult(result) {
      if result.status() == 404 { return none }
      fail Failure.stopped("can't download {path}: {describe_read(result)}")
    }

    if not download.may_be_cut or download.hash == last_hash { return download }
    last_hash = download.hash
  }

  fail Failure.stopped(
    "can't download {path}: it has no length, and comes out differently each time"
  )
}

// Cancels `job` at the time limit. Whatever it made of that, such as a 404 that was still coming
// in, the run stops. A deadline wouldn't do, since retries give up early when they see one ahead.
fn Host.in_time<T: Owned>(self, action: Str, job: fn() -> T fails Failure) -> T {
  started = Clock.monotonic()
  outcome = tasks.cancel_when(job, () => _ = tasks.sleep(@time_limit)) catch failure {
    @check_time(action, started)
    fail failure
  }

  @check_time(action, started)
  outcome
}

fn Host.check_time(self, action: Str, started: MonotonicTime) {
  if Clock.monotonic() - started >= @time_limit {
    fail Failure.stopped("can't {action}: the reply isn't complete after {@time_limit} (--timeout)")
  }
}

fn describe_read(result: web.SendResult) -> Text {
  if result is :too_large(200..=299, :body) { return "it's over the limit of {max_kept_mib} MiB" }
  result.describe()
}

// The client's retries end once the headers have come, and these cover a body that breaks off.
fn Host.read(self, url: Url, keeps_contents: Bool, draft: read Draft?) -> Download {
  claim Host.read_once.calls.size <= 4

  var delays = backoff.Backoff.new()
  loop {
    return @read_once(url, keeps_contents, draft) catch web.SendResult(result) {
      if result is :truncated(_, _) and delays.wait() { continue }
      fail result
    }
  }
}

// The body is taken in pieces, so that memory follows what arrives and not the size that's claimed.
fn Host.read_once(self, url: Url, keeps_contents: Bool, draft: read Draft?) -> Download {
  claim before web.Client.open(call: sent) { sent.method == "GET" }
  claim before web.Client.open(call: sent) {
    if keeps_contents { sent.max_body == 268_435_456 and not sent.truncate_body }
  }

  claim never uses network except [web.Client.open, web.Call.next, Http.close]

  max_body = if keeps_contents { max_kept_mib << 20 } else { system.no_limit }
  var call = @api.open(url, web.Request { max_body })
  if call.response.status is not (200 | 203 | 204) { fail web.SendResult.response(call.response) }

  var hasher = sha256.Sha256.new(), contents = List<u8>(), piece = List<u8>(), size: Size = 0
  if draft is some(file) { file.clear() }
  while call.next(edit piece) {
    hasher.add(piece)
    if keeps_contents { contents.extend(piece) }
    if draft is some(file) { file.write_at(size, piece) }
    size += piece.size
  }

  Download {
    etag: etag_of(call.response),
    hash: codec.hex(hasher.digest()),
    contents,
    may_be_cut: call.response.maybe_truncated,
  }
}

// How a write ended. A host needn't say what the new version's ETag is.
pub type WriteResult = done(ETag?) | failed(Setback)

pub data Setback {
  reason: Text,
  // The write may have been carried out, or may be yet.
  is_in_doubt: Bool = false,
  // Another look at the host, and another try, may get past it.
  may_pass: Bool = true,
  retry_after: Duration = 0s,
}

// Each write is sent once, so that the caller knows of every one that's in doubt.
pub fn Host.put(self, permit: Permit, contents: [u8]) -> WriteResult {
  claim before web.Client.upload(path: url, call: sent) {
    sent.method == "PUT" and is_url_of(url, permit.path) and is_conditional(sent, permit.expected)
  }

  claim web.Client.upload.calls.size <= 1
  claim never uses network except [web.Client.upload, Http.close]

  target = url_of(permit.path)
  media_type = media.media_type(permit.path) else "application/octet-stream"
  headers = [condition(permit), ("content-type", media_type)]
  request = web.Request { method: "PUT", headers, effect: :once }

  // Sending may take any time. The reply's time starts with the last piece, and if that runs out,
  // the write is in doubt like any other that wasn't answered.
  all_sent = tasks.Notify.new()
  result = tasks.cancel_when(
    () => @api.upload(target, request, contents.size, source: (edit at) => {
      piece = streams.next_from(contents, edit at)
      if at == contents.size { all_sent.wake_all() }
      piece
    }),
    () => if all_sent.wait() is :woke { _ = tasks.sleep(max_silence + @time_limit) },
  )
  write_result(result)
}

pub fn Host.delete(self, permit: Permit) -> WriteResult {
  claim before web.Client.send(path: url, call: sent) {
    sent.method == "DELETE"
      and is_url_of(url, permit.path)
      and is_conditional(sent, permit.expected)
  }

  claim web.Client.send.calls.size <= 1
  claim before web.Client.send(call: sent) { sent.effect == :once }
  claim never uses network except [web.Client.send]

  request = web.Request { method: "DELETE", headers: [condition(permit)], effect: :once }
  write_result(@api.send(url_of(permit.path), request))
}

spec fn is_url_of(url: Url, path: Str) -> Bool { web.object_path(files_folder(), path) == url }

// Whether the host has to refuse this request unless the file is as expected.
spec fn is_conditional(request: web.Request, expected: ETag?) -> Bool {
  (name, value) = request.headers.first() else return false
  match expected {
    some(etag) => name == "if-match" and value == etag
    none => name == "if-none-match" and value == "*"
  }
}

fn condition(permit: Permit) -> (Str, Str) {
  if permit.expected is some(etag) { ("if-match", etag) } else { ("if-none-match", "*") }
}

fn write_result(result: web.SendResult) -> WriteResult {
  var setback = Setback { reason: result.describe(), is_in_doubt: not result.shows_not_done() }
  match result {
    :response(response) if response.status is 200 | 201 | 204 => return :done(etag_of(response))
    :response(response) => {
      // A 404 or a 412 means that the file has changed since the survey.
      setback.may_pass = response.status is 404 | 408 | 412 | 429 | 500 | 502..=504
      setback.retry_after = response.retry_after(Clock.now(), limit: 5m) else 0s
    }
    :not_sent(cause) => setback.may_pass = not cause.is_lasting()
    :invalid(_) => setback.may_pass = false
    :too_large(_, _) | :truncated(_, _) | :lost(_) | :timed_out | :canceled(_) => {}
  }

  :failed(setback)
}

fn etag_of(response: web.Response) -> ETag? { ETag.of(try response.header("etag")) }

fn files_folder() -> Url { "/files/" }

fn url_of(path: Str) -> Url {
  web.object_path(files_folder(), path) else fail Failure.bad_input("{path} can't be put in a URL")
}
