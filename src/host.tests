import ./document { hash_of }
import ./ledger { Published }

const first: ETag = `"1"`
const second: ETag = `"2"`

fn test_host() -> Host {
  Host { api: web.Client { site: web.site("https://host.example/api"), retry }, time_limit: 10m }
}

fn permit_for(etag: ETag?) -> Permit {
  published = etag.map(known => Published { hash: "", etag: known })
  permit.grant("img/my cat.png", etag, published, []) else panic("it's as it was published")
}

test "a listing is asked for again, and has to have strong ETags" {
  listing = `{"files": [{"path": "a.html", "etag": "\"1\""}]}`
  replies = [
    web.reply(500),
    web.reply(200, listing),
    web.reply(200, listing.replace(`"\"`, `"W/\"`)),
  ]
  with Http = web.FakeHttp { replies } {
    expect test_host().list() == [ListedFile { path: "a.html", etag: first }]
    expect test_host().list() fails :stopped(_)
  }
}

test "a download is hashed, and a file that has gone is none" {
  with Http = web.FakeHttp { replies: [web.reply(200, "<p>"), web.reply(404), web.reply(401)] } {
    expect test_host().download("a.html", keeps_contents: true)
      == Download { etag: none, hash: hash_of("<p>"), contents: concat(["<p>"]) }
    expect test_host().download("a.html", keeps_contents: true) is none
    expect test_host().download("a.html", keeps_contents: true) fails :stopped(_)
  }
}

test "every write names its file, and the version that it may replace" {
  var http = web.FakeHttp { replies: [web.reply(201), web.reply(204), web.reply(204)] }
  with Http = edit http {
    expect test_host().put(permit_for(none), "cat") is :done(_)
    expect test_host().put(permit_for(first), "cat") is :done(_)
    expect test_host().delete(permit_for(second)) is :done(_)
  }

  expect http.sent.map(sent => copy sent.method) == ["PUT", "PUT", "DELETE"]
  expect http.sent.all(sent => sent.url == "https://host.example/api/files/img/my%20cat.png")
  expect http.sent[0].header("if-none-match") == "*"
  expect http.sent[0].header("content-type") == "image/png"
  expect http.sent[1].header("if-match") == `"1"`
  expect http.sent[2].header("if-match") == `"2"`
}

// Returns whether a write that gets this status is in doubt, and whether it's worth another try.
fn setback_after(status: u16) -> (Bool, Bool) {
  with Http = web.FakeHttp { replies: [web.reply(status)] } {
    :failed(setback) = test_host().delete(permit_for(first)) else panic("it isn't a success")
    (setback.is_in_doubt, setback.may_pass)
  }
}

test setback_after {
  202 => (true, false)
  206 => (true, false)
  301 => (true, false)
  401 => (false, false)
  404 => (false, true)
  412 => (false, true)
  429 => (false, true)
  500 => (true, true)
  504 => (true, true)
}

test "a write that gets no answer is in doubt, and is sent only once" {
  var http = web.FakeHttp { replies: [:timed_out, :timed_out] }
  with Http = edit http {
    expect test_host().put(permit_for(first), "cat") is :failed(Setback { is_in_doubt: true, .. })
    expect test_host().delete(permit_for(first)) is :failed(Setback { is_in_doubt: true, .. })
  }

  expect http.sent.size == 2
}

test "a file that can't be downloaded isn't taken to have gone" {
  with Http = web.FakeHttp { replies: [web.reply(each(400, 403, 410))] } {
    expect test_host().download("a.html", keeps_contents: true) fails :stopped(_)
  }
}

test "a download that breaks off is started again" {
  // The client's own retries don't cover a real body that breaks off, but would cover the fake's.
  host = Host {
    ..test_host(),
    api: web.Client { ..test_host().api, retry: web.Retry { max_attempts: 1 } },
  }

  with Http = web.FakeHttp { replies: [:truncated(200, :stalled), web.reply(200, "<p>")] } {
    expect host.download("a.html", keeps_contents: true)?.hash == hash_of("<p>")
  }
}

// A reply with no length ends when the connection does, so one that's cut off looks whole.
fn reply_without_length(body: Str) -> web.SendResult {
  :response(web.Response { status: 200, body: copy body.bytes, maybe_truncated: true })
}

test "a download with no length isn't believed until it comes out the same twice" {
  replies = ["<p>", "<p><img>", "<p><img>"].map(body => reply_without_length(body))
  with Http = web.FakeHttp { replies } {
    expect test_host().download("a.html", keeps_contents: true)?.hash == hash_of("<p><img>")
  }
}

test "wherever replies with no length are cut, a download is the whole file or a failure" {
  page = "<p><img src=a.png>"
  whole_ones = each(0..16)
  replies = [0, 1, 2, 3].map(attempt => {
    is_whole = ((whole_ones >> attempt) & 1) == 1
    reply_without_length(if is_whole { page } else { page[..4 * attempt] })
  })

  with Http = web.FakeHttp { replies } {
    download = test_host().download("a.html", keeps_contents: true) catch :stopped(_) {
      expect (whole_ones & (whole_ones >> 1)) == 0
      return
    }

    expect download?.hash == hash_of(page)
  }
}
