import ./samples { redirect_to, situation_of }

fn retirement_in(situation: Situation) -> Retirement {
  var site = situation.live_site()
  plan(situation, redirects.plan(situation), Set(), edit site)
}

fn Retirement.removed(self) -> List<Text> { @removals.map(permit => copy permit.path) }

const styled: [(Str, Str)] = [("a.css", "b \{ c: url(z.png) }"), ("z.png", "photo")]

test "a stylesheet goes before its images, and the client's own files stay" {
  retirement = retirement_in(situation_of([], styled, by_client: [("menu.pdf", "soup")]))
  expect retirement.removed() == ["a.css", "z.png"] and retirement.waiting.is_empty()
}

test "a file waits while anything that stays refers to it" {
  page =
    each("<link rel=stylesheet href=a.css>", "<a href=a.css>", "<script>load('a.css')</script>")
  retirement = retirement_in(
    if each(true, false) {
      situation_of([], styled, by_client: [("page.html", page)])
    } else {
      situation_of([("page.html", page)], styled)
    }
  )
  expect retirement.removed().is_empty()
  expect retirement.waiting.into_list()
    == [("a.css", :blocked(:needed_by("page.html"))), ("z.png", :blocked(:needed_by("a.css")))]
}

test "a file that the client edited stays, with what it needs, until that's approved" {
  var situation = situation_of([], styled, by_client: [("a.css", "d \{ e: url(z.png) }")])
  retirement = retirement_in(situation)
  expect retirement.removed().is_empty() and retirement.waiting.keys() == ["z.png"]

  situation.approvals.push(retirement.conflicts.key_at(0).approval)
  expect retirement_in(situation).removed() == ["a.css", "z.png"]
}

test "every kind of page keeps its address when it leaves the build" {
  page = each("a.html", "a.htm", "A.HTML", "b.c/index.html", "a.php", "a.shtml", "a.xhtml")
  retirement = retirement_in(situation_of([], [(page, "old")]))
  expect retirement.removed().is_empty() and retirement.waiting[page] == :fate_unknown
}

test "a page stays until it's said to be gone, and then goes after its redirects" {
  published: [(Str, Str)] = [
    ("a.html", "<a href=b.html><img src=c.png>"),
    ("b.html", "<a href=a.html>"),
    ("c.png", "photo"),
    ("old.html", redirect_to("a.html")),
  ]
  silent = retirement_in(situation_of([], published))
  expect silent.removed().is_empty() and silent.waiting["a.html"] == :fate_unknown

  linked = retirement_in(situation_of([], published, moves: "a.html -> gone"))
  expect linked.removed() == ["old.html"]
  expect linked.waiting["a.html"] == :blocked(:needed_by("b.html"))

  both = retirement_in(situation_of([], published, moves: "a.html -> gone\nb.html -> gone"))
  expect both.removed() == ["old.html", "b.html", "a.html", "c.png"]
}

test "a page that's gone waits while the client links to its folder's name" {
  retirement = retirement_in(
    situation_of(
      built: [],
      published: [("team/index.html", "old")],
      by_client: [("news.html", each("<a href=/team>", "<form action=/team>"))],
      moves: "team/ -> gone",
    )
  )
  expect retirement.removed().is_empty()
  expect retirement.waiting["team/index.html"] == :blocked(:needed_by("news.html"))
}

test "files that can't come down, as each needs the other, keep what they link to or mention" {
  retirement = retirement_in(
    situation_of(
      [],
      [
        ("a.svg", "<image href=b.svg><a href=c.pdf>"),
        ("b.svg", "<image href=a.svg><script>load('d.png')</script>"),
        ("c.pdf", "menu"),
        ("d.png", "photo"),
        ("e.png", "unused"),
      ],
    )
  )
  expect retirement.removed() == ["e.png"]
  expect retirement.waiting.keys().sorted() == ["a.svg", "b.svg", "c.pdf", "d.png"]
}

// Whether a file that has left the build stays, when the client has this file on the host.
fn is_kept(file: Str, referrer: Str, contents: Str) -> Bool {
  retirement_in(situation_of([], [(file, "old")], by_client: [(referrer, contents)])).removals
    .is_empty()
}

test is_kept {
  "photo (1).jpg", "gallery.json", `["photo (1).jpg"]`          => true
  "photo (1).jpg", "news.html", `<a data-zoom="photo (1).jpg">` => true
  "Ann's.jpg", "gallery.js", `show("Ann's.jpg")`                => true
  "café.jpg", "gallery.json", `["caf\u00e9.jpg"]`               => true
  "r&d.jpg", "feed.xml", `<url>r&amp;d.jpg</url>`               => true
  "a.jpg", "news.php", `<img src=a.jpg>`                        => true
  "a.jpg", "news.html", `<img src="thumb.php?file=a.jpg">`      => true
  "a.jpg", "news.aspx", `<img src="a.jpg">`                     => true
  "a.jpg", "news.rss", `<url>https://example.com/a.jpg</url>`   => true
  "a.jpg", "news.html", `<img src="///example.com/a.jpg">`      => true
  "a.css", "news.html", `<!--[if IE]><link rel=stylesheet href="a.css"><![endif]-->` => true
  "a.txt", "news.html", `<!--#include virtual="a.txt" -->`      => true
  "a.jpg", "news.html", `<!-- <img src="a.jpg"> -->`            => false
  "a.jpg", "gallery.json", `["banana.jpg"]`                     => false
}
