import random
import url
import ./random_sites { pick }
import ./samples { redirect_to, situation_of }

fn retirement_in(situation: Situation) -> Retirement {
  var site = situation.live_site()
  plan(situation, redirects.merge(situation), Set(), edit site)
}

fn Retirement.removed(self) -> List<Text> { @removals.map(permit => copy permit.path) }

const styled: [(Str, Str)] = [("a.css", "b \{ c: url(z.png) }"), ("z.png", "photo")]

test "a stylesheet goes before its images, and the client's own files stay" {
  retirement = retirement_in(situation_of([], styled, by_client: [("menu.pdf", "soup")]))
  expect retirement.removed() == ["a.css", "z.png"] and retirement.waiting.is_empty()
}

test "a file waits while anything that stays refers to it" {
  page =
    each("<link rel=stylesheet href=a.css>", "<a href=a.css>", "<script>load('a.css')</script>")
  retirement = retirement_in(
    if each(true, false) {
      situation_of([], styled, by_client: [("page.html", page)])
    } else {
      situation_of([("page.html", page)], styled)
    }
  )
  expect retirement.removed().is_empty()
  expect retirement.waiting.into_list()
    == [("a.css", :blocked(:needed_by("page.html"))), ("z.png", :blocked(:needed_by("a.css")))]
}

test "a file that the client edited stays, with what it needs, until that's approved" {
  var situation = situation_of([], styled, by_client: [("a.css", "d \{ e: url(z.png) }")])
  retirement = retirement_in(situation)
  expect retirement.removed().is_empty() and retirement.waiting.keys() == ["z.png"]

  situation.approvals.push(retirement.conflicts[0].approval)
  expect retirement_in(situation).removed() == ["a.css", "z.png"]
}

test "every kind of page keeps its address when it leaves the build" {
  page = each("a.html", "a.htm", "A.HTML", "b.c/index.html", "a.php", "a.shtml", "a.xhtml")
  retirement = retirement_in(situation_of([], [(page, "old")]))
  expect retirement.removed().is_empty() and retirement.waiting[page] == :fate_unknown
}

test "a page stays until it's said to be gone, and then goes after its redirects" {
  published: [(Str, Str)] = [
    ("a.html", "<a href=b.html><img src=c.png>"),
    ("b.html", "<a href=a.html>"),
    ("c.png", "photo"),
    ("old.html", redirect_to("a.html")),
  ]
  silent = retirement_in(situation_of([], published))
  expect silent.removed().is_empty() and silent.waiting["a.html"] == :fate_unknown

  linked = retirement_in(situation_of([], published, moves: "a.html -> gone"))
  expect linked.removed() == ["old.html"]
  expect linked.waiting["a.html"] == :blocked(:needed_by("b.html"))

  both = retirement_in(situation_of([], published, moves: "a.html -> gone\nb.html -> gone"))
  expect both.removed() == ["old.html", "b.html", "a.html", "c.png"]
}

test "a page that's gone waits while the client links to its folder's name" {
  retirement = retirement_in(
    situation_of(
      built: [],
      published: [("team/index.html", "old")],
      by_client: [("news.html", each("<a href=/team>", "<form action=/team>"))],
      moves: "team/ -> gone",
    )
  )
  expect retirement.removed().is_empty()
  expect retirement.waiting["team/index.html"] == :blocked(:needed_by("news.html"))
}

test "files that can't come down, as each needs the other, keep what they link to or mention" {
  retirement = retirement_in(
    situation_of(
      [],
      [
        ("a.svg", "<image href=b.svg><a href=c.pdf>"),
        ("b.svg", "<image href=a.svg><script>load('d.png')</script>"),
        ("c.pdf", "menu"),
        ("d.png", "photo"),
        ("e.png", "unused"),
      ],
    )
  )
  expect retirement.removed() == ["e.png"]
  expect retirement.waiting.keys().sorted() == ["a.svg", "b.svg", "c.pdf", "d.png"]
}

// Whether a file that has left the build stays, when the client has this file on the host.
fn is_kept(file: Str, referrer: Str, contents: Str) -> Bool {
  retirement_in(situation_of([], [(file, "old")], by_client: [(referrer, contents)])).removals
    .is_empty()
}

test is_kept {
  "photo (1).jpg", "gallery.json", `["photo (1).jpg"]`          => true
  "photo (1).jpg", "news.html", `<a data-zoom="photo (1).jpg">` => true
  "Ann's.jpg", "gallery.js", `show("Ann's.jpg")`                => true
  "café.jpg", "gallery.json", `["caf\u00e9.jpg"]`               => true
  "r&d.jpg", "feed.xml", `<url>r&amp;d.jpg</url>`               => true
  "a.jpg", "news.php", `<img src=a.jpg>`                        => true
  "a.jpg", "news.html", `<img src="thumb.php?file=a.jpg">`      => true
  "a.jpg", "news.aspx", `<img src="a.jpg">`                     => true
  "a.jpg", "news.rss", `<url>https://example.com/a.jpg</url>`   => true
  "a.jpg", "news.html", `<img src="///example.com/a.jpg">`      => true
  "a.css", "news.html", `<!--[if IE]><link rel=stylesheet href="a.css"><![endif]-->` => true
  "a.txt", "news.html", `<!--#include virtual="a.txt" -->`      => true
  "a.jpg", "news.html", `<!-- <img src="a.jpg"> -->`            => false
  "a.jpg", "gallery.json", `["banana.jpg"]`                     => false
}

test "an image stays if a script names it from the page that runs the script" {
  retirement = retirement_in(
    situation_of(built: [], published: [("shop/img/a.jpg", "old")], by_client: [
      ("shop/index.html", "<script src=/a.js></script>"),
      ("a.js", `show("img/a.jpg")`),
    ])
  )
  expect retirement.removed().is_empty()
}

test "a server page may be a script, or be what a script calls" {
  retirement = retirement_in(
    situation_of(
      built: [("shop/index.html", "<script src=/a.php></script>"), ("a.php", `post("send.php")`)],
      published: [("shop/send.php", "old"), ("blog/send.php", "old")],
      moves: "shop/send.php -> gone\nblog/send.php -> gone",
    )
  )
  expect retirement.removed() == ["blog/send.php"]
}

test "a script keeps a server page by its folder's name, from the page that runs the script" {
  href = each("cart/index.php", "cart/", "./cart")
  retirement = retirement_in(
    situation_of(
      built: [("shop/a.html", "<script src=/a.js></script>"), ("a.js", "post('{href}')")],
      published: [("shop/cart/index.php", "old"), ("shop/index.php", "older")],
      moves: "shop/cart/index.php -> gone\nshop/index.php -> gone",
    )
  )
  expect retirement.removed() == ["shop/index.php"]
}

test "a server page's names aren't meant from another that only links to it" {
  retirement = retirement_in(
    situation_of(
      built: [("shop/a.php", "<a href=/b.php>"), ("b.php", "<a href=c.php>")],
      published: [("shop/c.php", "old")],
      moves: "shop/c.php -> gone",
    )
  )
  expect retirement.removed() == ["shop/c.php"]
}

test "wherever a page and its script are, what a browser would load stays, and its namesake goes" {
  page = each("index.html", "shop/index.html", "shop/hats/red.html", "shop/a.xhtml", "shop/a.php")
  script = each("a.js", "js/a.js", "shop/a.js")
  loader = each("<script src=/{script}></script>", "<script>fetch('/{script}')</script>")
  is_in_build = each(false, true)
  for href in ["b.jpg", "./img/b.jpg", "../b.jpg", "../img/b.jpg", "../../b.jpg", "/img/b.jpg"] {
    loaded = url.resolve("http://site/{page}", href) else panic("it's an address")
    code = "show('{href}')"
    users: [(Str, Str)] = [(page, loader), (script, code)]
    images: [(Str, Str)] = [(loaded.trim_prefix("http://site/"), ""), ("blog/img/b.jpg", "")]
    situation = if is_in_build {
      situation_of(users, images)
    } else {
      situation_of([], images, users)
    }

    expect retirement_in(situation).removed() == ["blog/img/b.jpg"]
  }
}

// Returns which of two images are retired, if the client has these files.
fn retired_images(files: [(Str, Str)], site: Str = "https://example.com") -> List<Text> {
  images: [(Str, Str)] = [("shop/a.png", ""), ("blog/a.png", "")]
  retirement_in(situation_of([], images, files, address: site)).removed().sorted()
}

test "scripts that import each other keep an image, unless they give its whole path" {
  href = each("a.png", "/a.png")
  retired = retired_images([
    ("shop/a.html", "<script src=/a.js></script>"),
    ("a.js", `import "./b.js"`),
    ("b.js", "import './a.js'; show('{href}')"),
  ])
  expect retired.has("blog/a.png") and retired.has("shop/a.png") == (href == "/a.png")
}

test "a chain goes through a server page that's called by its folder's name" {
  expect retired_images([
    ("shop/a.html", "<script src=/a.js></script>"),
    ("a.js", each(`fetch("api/")`, `fetch("./api")`, `fetch("/shop/api")`)),
    ("shop/api/index.php", `["a.png"]`),
  ]) == ["blog/a.png"]
}

// Whether shop/a.png stays, if a page in shop/ uses a file with this text, which names
// /parts/nav.html.
fn is_nav_included(path: Str, contents: Str) -> Bool {
  retired = retired_images([
    ("shop/a.html", "<script src=/{path}></script>"),
    (path, contents),
    ("parts/nav.html", each("<img src=a.png>", "<script src=../z.js></script>")),
    ("z.js", `show("a.png")`),
  ])
  retired == ["blog/a.png"]
}

test is_nav_included {
  "a.php", `<?php include_once "parts/nav.html"; ?>`                     => true
  "a.php", `<?= file_get_contents($_SERVER['ROOT'] . '/parts/nav.html')` => true
  "a.shtml", `<!--#include virtual="/parts/nav.html" -->`                => true
  "a.js", `fetch("/parts/nav.html")`                                     => true
  "a.js", `$('nav').load('../parts/nav.html')`                           => true
  "a.js", `request.open("GET", "/parts/nav.html")`                       => true
  "a.js", `fetch("/b.json"); location = "/parts/nav.html"`               => false
  "a.js", `target = "/parts/nav.html"`                                   => false
  "a.php", `We include <a download href="/parts/nav.html">`              => false
  "a.json", `["How to get here", "/parts/nav.html"]`                     => false
}

test "included HTML keeps an image at the top of the site" {
  files: [(Str, Str)] = [
    ("a.php", `<?php include "parts/nav.html"`),
    ("parts/nav.html", "<img src=a.png>"),
  ]
  expect retirement_in(situation_of([], [("a.png", "")], files)).removed().is_empty()
}

test "a <base> may be above a site that's in a folder, or on its CDN" {
  (base, href) = each(
    ("/our/shop/", "a.png"),
    ("sh%6fp/index.html", "a.png"),
    ("/", "our/shop/a.png"),
    ("/blog/", "../our/shop/a.png"),
    ("https://cdn.example/our/shop/", "a.png"),
  )
  (page, script) = ("<base href={base}><script src=/our/a.js></script>", "show('{href}')")
  expect retired_images([("a.html", page), ("a.js", script)], "https://example.com/our/")
    == ["blog/a.png"]
}

// ## Chains of files, against a browser

const html_loaders: [Str] = [`<script src="@"></script>`, `<script>fetch("@")</script>`]

// Returns a way for the file `from` to use `to`, with @ for the address.
fn random_use(edit rng: random.Rng, from: Str, to: Str) -> Text {
  loader = pick(edit rng, if address.is_page(to) { html_loaders[1..] } else { html_loaders })
  match address.extension(from) {
    "js" => `fetch("@")`
    "json" => `["@"]`
    "xml" => "<url>@</url>"
    "php" | "inc" =>
      pick(edit rng, [loader, `<?php include "@"; ?>`, `<a href="@"><?php require('@') ?>`])
    "shtml" | "asp" => pick(edit rng, [loader, `<!--#include virtual="@" -->`])
    else => loader
  }
}

// Returns an address for a file with this name, and the path that a browser at `base` asks for.
fn random_address(edit rng: random.Rng, base: Str, name: Str) -> (Text, Text) {
  href = pick(edit rng, ["", "./", "lib/", "../", "../lib/", "/", "/lib/", "/shop/"]) + name
  loaded = url.resolve("http://site/{base}", href) else panic("it's an address")
  (href, loaded.trim_prefix("http://site/"))
}

test "however long the chain from a page to an image, it stays, and a link keeps no namesake" (
  seed: u64,
) {
  var rng = random.new(seed)
  for _ in 0..20 {
    page = pick(edit rng, ["a.", "shop/a.", "shop/hats/a."])
      + pick(edit rng, ["html", "xhtml", "php", "shtml", "asp"])
    is_html = address.extension(page) is "html" | "xhtml"
    base = if is_html { pick(edit rng, [page, "", "app/", "app/v2/start.html"]) } else { copy page }
    var files: List<(Text, Text)> = [
      ("blog/a.html", "<a href=/{page}>"),
      ("blog/a.php", "<a class=\"<?= $a ?>\" href=\"../{page}?a&amp;b\">"),
    ]
    var user = copy page, contents = if base == page { "" } else { "<base href=\"/{base}\"/>" }
    for step in reverse 0..=rng.below(6) + 1 {
      kind = if step == 0 {
        "png"
      } else {
        pick(edit rng, ["js", "json", "xml", "php", "inc", "shtml"])
      }

      (href, used) = random_address(edit rng, base, "{step}.{kind}")
      files.push((user, contents + random_use(edit rng, user, used).replace("@", href)))
      (user, contents) = (used, "")
    }

    var built = List<(Str, Str)>(), by_client = List<(Str, Str)>()
    for (path, text) in files {
      if rng.below(2) == 0 { built.push((path, text)) } else { by_client.push((path, text)) }
    }

    images: [(Str, Str)] = [(user, ""), ("blog/0.png", ""), ("blog/lib/0.png", "")]
    retired = retirement_in(situation_of(built, images, by_client)).removed().sorted()
    expect (retired, files) == (["blog/0.png", "blog/lib/0.png"], files)
  }
}
