import random
import url
import ./plan { make }
import ./random_sites { pick }
import ./redirects
import ./retire
import ./samples { situation_of }
import ./situation { Situation }
import ./address

// ## Files that stay

fn retired_in(situation: Situation) -> List<Text> {
  var site = situation.live_site()
  retirement = retire.plan(situation, redirects.plan(situation), Set(), edit site)
  retirement.removals.map(permit => copy permit.path)
}

test "an image stays if a script names it from the page that runs the script" {
  retired = retired_in(situation_of(built: [], published: [("shop/img/a.jpg", "old")], by_client: [
    ("shop/index.html", "<script src=/a.js></script>"),
    ("a.js", `show("img/a.jpg")`),
  ]))
  expect retired.is_empty()
}

test "a server page may be a script, or be what a script calls" {
  retired = retired_in(
    situation_of(
      built: [("shop/index.html", "<script src=/a.php></script>"), ("a.php", `post("send.php")`)],
      published: [("shop/send.php", "old"), ("blog/send.php", "old")],
      moves: "shop/send.php -> gone\nblog/send.php -> gone",
    )
  )
  expect retired == ["blog/send.php"]
}

test "a script keeps a server page by its folder's name, from the page that runs the script" {
  href = each("cart/index.php", "cart/", "./cart")
  retired = retired_in(
    situation_of(
      built: [("shop/a.html", "<script src=/a.js></script>"), ("a.js", "post('{href}')")],
      published: [("shop/cart/index.php", "old"), ("shop/index.php", "older")],
      moves: "shop/cart/index.php -> gone\nshop/index.php -> gone",
    )
  )
  expect retired == ["shop/index.php"]
}

test "a server page's names aren't meant from another that only links to it" {
  retired = retired_in(
    situation_of(
      built: [("shop/a.php", "<a href=/b.php>"), ("b.php", "<a href=c.php>")],
      published: [("shop/c.php", "old")],
      moves: "shop/c.php -> gone",
    )
  )
  expect retired == ["shop/c.php"]
}

test "wherever a page and its script are, what a browser would load stays, and its namesake goes" {
  page = each("index.html", "shop/index.html", "shop/hats/red.html", "shop/a.xhtml", "shop/a.php")
  script = each("a.js", "js/a.js", "shop/a.js")
  loader = each("<script src=/{script}></script>", "<script>fetch('/{script}')</script>")
  is_in_build = each(false, true)
  for href in ["b.jpg", "./img/b.jpg", "../b.jpg", "../img/b.jpg", "../../b.jpg", "/img/b.jpg"] {
    loaded = url.resolve("http://site/{page}", href) else panic("it's an address")
    code = "show('{href}')"
    users: [(Str, Str)] = [(page, loader), (script, code)]
    images: [(Str, Str)] = [(loaded.trim_prefix("http://site/"), ""), ("blog/img/b.jpg", "")]
    situation = if is_in_build {
      situation_of(users, images)
    } else {
      situation_of([], images, users)
    }

    expect retired_in(situation) == ["blog/img/b.jpg"]
  }
}

// Returns which of two images are retired, if the client has these files.
fn retired_images(files: [(Str, Str)], site: Str = "https://example.com") -> List<Text> {
  images: [(Str, Str)] = [("shop/a.png", ""), ("blog/a.png", "")]
  retired_in(situation_of([], images, files, address: site)).sorted()
}

test "scripts that import each other keep an image, unless they give its whole path" {
  href = each("a.png", "/a.png")
  retired = retired_images([
    ("shop/a.html", "<script src=/a.js></script>"),
    ("a.js", `import "./b.js"`),
    ("b.js", "import './a.js'; show('{href}')"),
  ])
  expect retired.has("blog/a.png") and retired.has("shop/a.png") == (href == "/a.png")
}

test "a chain goes through a server page that's called by its folder's name" {
  expect retired_images([
    ("shop/a.html", "<script src=/a.js></script>"),
    ("a.js", each(`fetch("api/")`, `fetch("./api")`, `fetch("/shop/api")`)),
    ("shop/api/index.php", `["a.png"]`),
  ]) == ["blog/a.png"]
}

// Whether shop/a.png stays, if a page in shop/ uses a file with this text, which names
// /parts/nav.html.
fn is_nav_included(path: Str, contents: Str) -> Bool {
  retired = retired_images([
    ("shop/a.html", "<script src=/{path}></script>"),
    (path, contents),
    ("parts/nav.html", each("<img src=a.png>", "<script src=../z.js></script>")),
    ("z.js", `show("a.png")`),
  ])
  retired == ["blog/a.png"]
}

test is_nav_included {
  "a.php", `<?php include_once "parts/nav.html"; ?>`                     => true
  "a.php", `<?= file_get_contents($_SERVER['ROOT'] . '/parts/nav.html')` => true
  "a.shtml", `<!--#include virtual="/parts/nav.html" -->`                => true
  "a.js", `fetch("/parts/nav.html")`                                     => true
  "a.js", `$('nav').load('../parts/nav.html')`                           => true
  "a.js", `request.open("GET", "/parts/nav.html")`                       => true
  "a.js", `fetch("/b.json"); location = "/parts/nav.html"`               => false
  "a.js", `target = "/parts/nav.html"`                                   => false
  "a.php", `We include <a download href="/parts/nav.html">`              => false
  "a.json", `["How to get here", "/parts/nav.html"]`                     => false
}

test "included HTML keeps an image at the top of the site" {
  files: [(Str, Str)] = [
    ("a.php", `<?php include "parts/nav.html"`),
    ("parts/nav.html", "<img src=a.png>"),
  ]
  expect retired_in(situation_of([], [("a.png", "")], files)).is_empty()
}

test "a <base> may be above a site that's in a folder, or on its CDN" {
  (base, href) = each(
    ("/our/shop/", "a.png"),
    ("sh%6fp/index.html", "a.png"),
    ("/", "our/shop/a.png"),
    ("/blog/", "../our/shop/a.png"),
    ("https://cdn.example/our/shop/", "a.png"),
  )
  (page, script) = ("<base href={base}><script src=/our/a.js></script>", "show('{href}')")
  expect retired_images([("a.html", page), ("a.js", script)], "https://example.com/our/")
    == ["blog/a.png"]
}

// ## Renames and holds

test "no page is taken to have been renamed while a script may mean it from a page that uses that" {
  href = each("nav.html", "/nav.html")
  situation = situation_of(
    [("new.html", "Menu")],
    [("shop/nav.html", "Menu"), ("blog/nav.html", "Menu")],
    by_client: [
      ("shop/a.html", "<script src=/{each("a.js", "b.js")}></script>"),
      ("a.js", `import "./b.js"`),
      ("b.js", "fetch('{href}')"),
    ],
  )
  wanted = redirects.plan(situation).wanted
  expect wanted.has("blog/nav.html") and wanted.has("shop/nav.html") == (href == "/nav.html")
}

test "a server page doesn't wait for its image's namesake, beside a page that posts to it" {
  built: [(Str, Str)] = [
    ("a.php", "<img src=b.png>"),
    ("f/a.html", "<form action=/a.php>"),
    ("f/b.png", ""),
  ]
  expect make(situation_of(built, skip: ["f/b.png"])).held.is_empty()
}

test "an included server page waits for what its tags load from the page that includes it" {
  folder = each("", "f/", "f/g/")
  styles: List<(Str, Str)> = [
    ("a.css", ""),
    ("f/a.css", ""),
    ("f/g/a.css", ""),
    ("drafts/a.css", ""),
  ]
  page = "{folder}a.php"
  pages: List<(Str, Str)> = [
    (page, `<?php include "/inc/layout.inc" ?>`),
    ("drafts/a.php", `<?php include "/inc/top.php" ?>`),
    ("inc/layout.inc", `<?php require "top.php" ?>`),
    ("inc/top.php", `<link rel=stylesheet href="a.css">`),
  ]
  for (style, _) in styles {
    plan = make(situation_of(styles + pages, skip: [style, "drafts/*"]))
    is_loaded = style == "{folder}a.css"
    expect plan.held.get("inc/top.php") == if is_loaded { :waits_for(style) } else { none }
    expect plan.held.has(page) == is_loaded
  }
}

test "a script waits for a file that it names from a page's <base>, unless that's on another site" {
  host = each("example.com", "cdn.example")
  page = "<base href=//{host}/f/><script src=/a.js></script>"
  plan =
    make(situation_of([("a.html", page), ("a.js", `"b.css"`), ("f/b.css", "url(missing.png)")]))
  expect plan.held.has("a.js") == (host == "example.com")
}

// ## Chains of files, against a browser

const html_loaders: [Str] = [`<script src="@"></script>`, `<script>fetch("@")</script>`]

// Returns a way for the file `from` to use `to`, with @ for the address.
fn random_use(edit rng: random.Rng, from: Str, to: Str) -> Text {
  loader = pick(edit rng, if kinds.is_page(to) { html_loaders[1..] } else { html_loaders })
  match address.extension(from) {
    "js" => `fetch("@")`
    "json" => `["@"]`
    "xml" => "<url>@</url>"
    "php" | "inc" =>
      pick(edit rng, [loader, `<?php include "@"; ?>`, `<a href="@"><?php require('@') ?>`])
    "shtml" | "asp" => pick(edit rng, [loader, `<!--#include virtual="@" -->`])
    else => loader
  }
}

// Returns an address for a file with this name, and the path that a browser at `base` asks for.
fn random_address(edit rng: random.Rng, base: Str, name: Str) -> (Text, Text) {
  href = pick(edit rng, ["", "./", "lib/", "../", "../lib/", "/", "/lib/", "/shop/"]) + name
  loaded = url.resolve("http://site/{base}", href) else panic("it's an address")
  (href, loaded.trim_prefix("http://site/"))
}

test "however long the chain from a page to an image, it stays, and a link keeps no namesake" (
  seed: u64,
) {
  var rng = random.new(seed)
  for _ in 0..20 {
    page = pick(edit rng, ["a.", "shop/a.", "shop/hats/a."])
      + pick(edit rng, ["html", "xhtml", "php", "shtml", "asp"])
    is_html = address.extension(page) is "html" | "xhtml"
    base = if is_html { pick(edit rng, [page, "", "app/", "app/v2/start.html"]) } else { copy page }
    var files: List<(Text, Text)> = [
      ("blog/a.html", "<a href=/{page}>"),
      ("blog/a.php", "<a class=\"<?= $a ?>\" href=\"../{page}?a&amp;b\">"),
    ]
    var user = copy page, contents = if base == page { "" } else { "<base href=\"/{base}\"/>" }
    for step in reverse 0..=rng.below(6) + 1 {
      kind = if step == 0 {
        "png"
      } else {
        pick(edit rng, ["js", "json", "xml", "php", "inc", "shtml"])
      }

      (href, used) = random_address(edit rng, base, "{step}.{kind}")
      files.push((user, contents + random_use(edit rng, user, used).replace("@", href)))
      (user, contents) = (used, "")
    }

    var built = List<(Str, Str)>(), by_client = List<(Str, Str)>()
    for (path, text) in files {
      if rng.below(2) == 0 { built.push((path, text)) } else { by_client.push((path, text)) }
    }

    images: [(Str, Str)] = [(user, ""), ("blog/0.png", ""), ("blog/lib/0.png", "")]
    retired = retired_in(situation_of(built, images, by_client)).sorted()
    expect (retired, files) == (["blog/0.png", "blog/lib/0.png"], files)
  }
}
