import ./samples { home, redirect_to, situation_of }
import ./scan

fn Redirects.listed(self) -> List<Text> {
  @wanted.map((path, version) => "{path} {version.document.destination() else "nowhere"}").sorted()
}

test "an earlier release's redirect is pointed at where its page has moved" {
  situation = situation_of(
    built: [("d.html", "new")],
    published: [
      ("a.html", redirect_to("b.html")),
      ("b.html", "old"),
      ("x.html", redirect_to("d.html")),
    ],
    moves: "b.html -> c.html\nc.html -> d.html",
  )
  expect plan(situation).listed() == ["a.html d.html", "b.html d.html", "c.html d.html"]
}

test "a move skips a redirect that the generator wrote" {
  situation =
    situation_of([("b.html", redirect_to("c.html")), ("c.html", "")], moves: "a.html -> b.html")
  expect plan(situation).listed() == ["a.html c.html"]
}

test "a renamed page is found, unless it's the client's or could be either of two" {
  situation = situation_of(
    built: [("new.html", "one"), ("twin1.html", "two"), ("twin2.html", "two")],
    published: [("old.html", "one"), ("unclear.html", "two")],
    by_client: [("copy.html", "one")],
  )
  expect plan(situation).listed() == ["old.html new.html"]
}

test "a renamed server page isn't made a redirect while something may load it or post to it" {
  (user, contents, is_only_linked) = each(
    ("a.html", "<link rel=stylesheet href=f/index.php>", false),
    ("a.html", "<form action=f/>", false),
    ("a.php", "<?php include 'f/index.php' ?>", false),
    ("a.html", "<a href=f/>", true),
    ("a.html", redirect_to("f/"), true),
  )
  renamed = ("new.php", "code")
  original = ("f/index.php", "code")
  situation = if each(false, true) {
    situation_of([renamed, (user, contents)], [original])
  } else {
    situation_of([renamed], [original, (user, contents)])
  }

  expect plan(situation).wanted.has("f/index.php") == is_only_linked
}

// Whether a page is taken to have been renamed, while this file is in the build or on the host.
fn is_renamed(page: Str, user: Str, contents: Str) -> Bool {
  renamed = ("new.html", "Menu")
  situation = if each(false, true) {
    situation_of([renamed, (user, contents)], [(page, "Menu")])
  } else {
    situation_of([renamed], [(page, "Menu")], by_client: [(user, contents)])
  }

  plan(situation).wanted.has(page)
}

test "no page is taken to have been renamed while any kind of code names it" {
  (extensions, form) = each(
    ("js mjs cjs", `fetch("@")`),
    ("php phtml inc", `<?php include "@"; ?>`),
    ("shtml shtm asp aspx html", `<!--#include virtual="@" -->`),
    ("jsp", `<%@ include file="@" %>`),
    ("cfm", `<cfinclude template="@">`),
    ("php shtml", `<a href="@">`),
    ("html xhtml svg", `<script>fetch("@")</script>`),
    ("html", `<script type="module">fetch("@")</script>`),
    ("html", `<body onload="$('nav').load('@')">`),
  )
  extension = each(extensions.words().list())
  (page, href) = each(
    ("f/nav.html", "nav.html"),
    ("nav.htm", "../nav.htm"),
    ("nav.xhtml", "https://cdn.example/nav.xhtml"),
    ("nav.shtml", "/nav.shtml?v=2"),
    ("nav/index.html", "/nav"),
  )
  expect not is_renamed(page, "f/a.{extension}", form.replace("@", href))
}

test "a link doesn't stop an HTML page's rename" {
  (user, contents) = each(
    ("a.html", `<a href="/nav/">`),
    ("a.html", `<option value="/nav/">`),
    ("a.html", `<script type="application/ld+json">["/nav/"]</script>`),
    ("a.html", `<script type="text/template"><a href="/nav/"></script>`),
    ("sitemap.xml", `<loc>https://example.com/nav/</loc>`),
    ("a.rss", `<link>https://example.com/nav/</link>`),
    ("a.json", `["/nav/"]`),
    ("a.js", `/* See https://other.example/nav/ */`),
    ("a.php", redirect_to("/nav/")),
  )
  expect is_renamed("nav/index.html", user, contents)
}

test "the redirects to a page that's gone are gone too" {
  situation = situation_of([], [("a.html", redirect_to("b.html"))], moves: "b.html -> gone")
  expect plan(situation) == Redirects { gone: Set.of(["a.html", "b.html"]) }
}

test "a redirect to its own folder names the build's page, before the folder comes to show it" {
  situation = situation_of(
    built: [("f/index.php", "new")],
    published: [("f/index.html", "old"), ("f/index.htm", redirect_to("./"))],
    moves: "f/index.html -> gone",
  )
  expect plan(situation).listed() == ["f/index.htm f/index.php"]
}

test "a circle of redirects on the host is left alone" {
  circle: [(Str, Str)] = [("a.html", redirect_to("b.html")), ("b.html", redirect_to("a.html"))]
  expect plan(situation_of([], by_client: circle)) == Redirects {}
}

test "a redirect's page says what the plan takes it to say" {
  page = each("index.html", "old/index.html", `new/"it's" <b> & 100%.html`)
  path = each("old/a.html", "old/a.htm", "old/a.php", "old/a.shtml", "old/a.xhtml")
  contents = redirect_page(path, page).generated else panic("it's generated")
  name = scan.scan(home(), path, contents).destination() else panic("it's a redirect")
  expect folders.meanings(name)[0] == page
}
