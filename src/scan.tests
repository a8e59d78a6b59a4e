import json
import ./samples { home }

fn scanned(path: Str, contents: [u8]) -> Document { scan(home(), path, contents) }

fn needs(page: Str) -> Text { scanned("a/page.html", page).needs.keys().join(" ") }

fn links(page: Str) -> Text { scanned("a/page.html", page).links.keys().join(" ") }

fn redirect(page: Str) -> document.Redirect? { scanned("a/page.html", page).redirect }

test needs {
  `<IMG SRC=b.png><script src="/c.js"></script>`                    => "a/b.png c.js"
  `<link rel="Alternate Stylesheet" href="../b.css?v=1">`           => "b.css"
  `<img srcset="/b.png 1x,/c,d.png 2x , /e.png, /f.png">`           => "b.png c,d.png e.png f.png"
  `<video poster=/b.jpg><source src=/c.mp4></video><img data-src=/d.png>` => "b.jpg c.mp4 d.png"
  `<p style="background: url(&quot;/b.png&quot;)"><style>@import "/c.css";</style>` => "b.png c.css"
  `<svg><use xlink:href="/icons.svg#cat"/><use href="#dog"/></svg>` => "icons.svg"
  `<meta property="og:image" content="https://www.example.com/b.png">` => "b.png"
  `<base href="/img/"><base href="/other/"><img src="b.png">`       => "img/b.png"
  `<base href="https://cdn.example/"><img src="b.png">`             => ""
  `<!-- <img src=b.png> --><textarea><img src=c.png></textarea><img src="">` => ""
  `<style>@import "/b.css";`                                        => "b.css"
  `<iframe srcdoc="<img src=b.png>"></iframe>`                      => "a/b.png"
  `<noscript><img src=/b.png></noscript>`                           => "b.png"
}

test "every kind of page is read for what it needs" {
  path = each("a.html", "a.htm", "a.xhtml", "a.svg", "A.HTM", "a.b.html")
  expect can_refer(path) and scanned(path, "<image href=b.png>").needs.keys() == ["b.png"]
}

test "every kind of script and data file is read for what it mentions" {
  extensions = each(
    "js mjs cjs json webmanifest gltf",
    "xml xsl xslt rss atom m3u8 vtt",
    "php phtml inc asp aspx jsp cfm shtml shtm",
  )
  for extension in extensions.words() {
    path = "a.{extension}"
    found = scanned(path, `"b.png"`)
    expect can_refer(path) and found.references() == ["b.png"] and found.mentions.has("b.png")
  }
}

// These are listed from what browsers load, and not from the scanner's own tables. A name that's
// only mentioned wouldn't do, since nothing waits for one that's missing.
test "every attribute that loads a file makes it needed" {
  opening = each(
    "img src",
    "img srcset",
    "img data-src",
    "img data-srcset",
    "source src",
    "source srcset",
    "source data-src",
    "source data-srcset",
    "script src",
    "script href",
    "script xlink:href",
    "input type=image src",
    "embed src",
    "object data",
    "audio src",
    "video src",
    "video poster",
    "track src",
    "body background",
    "table background",
    "td background",
    "th background",
    "image href",
    "image xlink:href",
    "use href",
    "use xlink:href",
    "feImage href",
    "feImage xlink:href",
    "link rel=stylesheet href",
    "link rel='shortcut icon' href",
    "link rel=apple-touch-icon href",
    "link rel=apple-touch-icon-precomposed href",
    "link rel=mask-icon href",
    "link rel=manifest href",
    "link rel=modulepreload href",
    "link rel=preload href",
    "link rel=preload imagesrcset",
    "meta property=og:image content",
    "meta name=twitter:image content",
  )
  for href in ["/b.png", "../b.png", "//example.com/b.png", "https:///example.com/b.png"] {
    tag = "<{opening}='{href}'>"
    expect needs(tag) == "b.png" and needs("<iframe srcdoc=\"{tag}\"></iframe>") == "b.png"
    expect scanned("a/page.xhtml", "<{opening}='{href}'/>").needs.keys() == ["b.png"]
    expect scanned("a/page.html", "<!--[if IE]>{tag}<![endif]-->").mentions.has("b.png")
  }
}

test "every attribute that leads to a page makes a link" {
  opening = each("a href", "a xlink:href", "area href", "iframe src", "frame src", "link href")
  expect scanned("a.html", "<{opening}=b.html>") == Document { links: Set.of(["b.html"]) }
}

test links {
  `<a href="/c/">C</a> <a href="b.html#top">B</a>`                                => "c/ a/b.html"
  `<link rel=next href=/b.html><iframe src=/c.html></iframe>`                     => "b.html c.html"
  `<a href="page.html"></a><a href="tel:123"></a><a href="//other.example/"></a>` => ""
  `<meta http-equiv=refresh content="5; url=/b.pdf">`                             => "b.pdf"
}

test redirect {
  `<meta http-equiv="Refresh" content="0; URL='../b.html'">`                 => :to("b.html")
  `<meta http-equiv=refresh content="0 url=/b.html">`                        => :to("b.html")
  `<meta http-equiv=refresh content=" 0 ; url = /b.html ">`                  => :to("b.html")
  `<meta http-equiv=refresh content="0,b/?x=1">`                             => :to("a/b/")
  `<meta http-equiv=refresh content="0; url=https://other.example/">`        => :off_site
  `<meta http-equiv=refresh content="5; url=/b.html">`                       => none
  `<noscript></noscript><meta http-equiv=refresh content="0; url=/b.html">`  => :to("b.html")
  `<meta http-equiv=refresh content="0;/b.html"><meta http-equiv=refresh content="0;/c.html">` => :to("b.html")
  `<iframe srcdoc="<meta http-equiv=refresh content='0;/b.html'>"></iframe>` => none
  `<meta http-equiv=refresh content="0; url=">`                              => none
  `<meta http-equiv=refresh content="1; url=/b.html">`                       => none
  `<meta http-equiv=refresh content="0">`                                    => none
  `<noscript><meta http-equiv=refresh content="0; url=/b.html"></noscript>`  => none
}

test "a server page is only a redirect if its code can't have a say in that" {
  (path, code) =
    each(("a.php", "<?php if ($a): ?>"), ("a.php", "<?= $a ?>"), ("a.shtml", "<!--#if -->"))
  refresh = `<meta http-equiv=refresh content="0; url=b.html">`
  expect scanned(path, refresh + each("", code)).redirect == :to("b.html")
  for at in 0..refresh.size {
    expect scanned(path, refresh[..at] + code + refresh[at..]).redirect is none
  }
}

test "a stylesheet's addresses are relative to the stylesheet" {
  expect scanned("css/site.CSS", "a \{ b: url(../b.png) }").needs.keys() == ["b.png"]
}

test "SVG and XHTML need the stylesheet that their XML names, and HTML doesn't" {
  contents = `<?xml version="1.0"?><?xml-stylesheet type="text/css" href="b.css"?><svg></svg>`
  expect scanned(each("a.svg", "a.xhtml"), contents).needs.keys() == ["b.css"]
  expect scanned("a.html", contents) == Document {}
}

test "whatever comes first in an XML file, it refers to just what the same HTML would" {
  (path, start) = each(("a.xhtml", "<body>"), ("a.svg", "<svg><foreignObject>"))
  rest = `<img src="b.png"/><a href="c.html">C</a><meta http-equiv="refresh" content="0;d.html"/>`
  elements = "br div iframe noembed noframes noscript script style svg template textarea title xmp"
  for name in elements.words() {
    for first in [
      "<{name}/>",
      "<{name}\n  title='1 > 0' />",
      "<{name} title='/>'></{name}>",
      "<{name}><![CDATA[ 1 > 0 <!-- <img src='x'> ]]></{name}>",
      "<!-- <{name}/> -->",
    ] {
      expect scanned(path, "{start}{first}{rest}") == scanned("a.html", rest)
    }
  }
}

test "a style in an XML file is read as XML spells it" {
  path = each("a.xhtml", "a.svg")
  start = each("<body>", "<svg>")
  style = each("url(r&amp;d.png)", "<![CDATA[ url(r&d.png) ]]>", "/*<![CDATA[*/url(r&d.png)/*]]>*/")
  expect scanned(path, "{start}<style>{style}</style>").needs.keys() == ["r&d.png"]
}

test "an image on another host may be this site's, so it's only mentioned" {
  expect scanned("a.html", `<img src="https://cdn.example/b.png">`)
    == Document { mentions: Map.of_pairs([("b.png", Mention { is_on_site: false })]) }
}

test "a page is read in its own charset" {
  page = concat([`<meta charset="latin1"><img src="caf`, [0xe9], `.png">`])
  expect scanned("a.html", page).needs.keys() == ["café.png"]
}

test "a damaged page never needs itself, or stops the scan" (position: u16, new_byte: u8?) {
  var page = concat([
    `<base href=//x/é/><meta http-equiv=refresh content="0;url='é'"><a href=%c3%a9:/..>`,
    `<img srcset="/a.html 1x,é, b" style="b:url(\e9)"><style>@import "é"</style>`,
  ])
  index = Int(position) % page.size
  if new_byte is some(byte) { page[index] = byte } else { page.truncate(index) }
  expect not scanned("a.html", page).needs.has("a.html")
}

fn mentions(path: Str, contents: Str) -> Text { scanned(path, contents).mentions.keys().join("|") }

test mentions {
  "js/a.js", `import("./b.js"); c.src = '/my cat.png?v=2'`                 => "js/b.js|b.js|my cat.png|js/cat.png|cat.png"
  "a.js", `let total = price / count; window.open(next)`                   => ""
  "a.json", `{"icon": "\/b.png", "html": "<img src=\"/c.png\">"}`          => "b.png|c.png"
  "form.php", `<link href="<?= $top ?>/a.css">`                            => "a.css"
  "sitemap.xml", `<url><loc>https://example.com/team/</loc></url>`         => "team/"
  "a.html", `<div data-zoom="b.jpg"></div><script>load("c.json")</script>` => "b.jpg|c.json"
  "a.html", `<form action="send.php">`                                     => "send.php"
  "a.js", `window.open("/price list.docx?v=2"); total = "1.5" + a.b;`      => "price list.docx"
  "feed.xml", `<enclosure url="/a.ogg"/><link>/b.7z</link>`                => "a.ogg|b.7z"
  "a.js", `go("/team", "sale", "<menu></menu>")`                           => "team"
  "a.svg", `<pattern href="b.svg#dots"/>`                                  => "b.svg"
  "a.html", `<p>See b.png</p><link rel=stylesheet href=c.css>`             => ""
}

fn may_use(path: Str, contents: Str) -> Bool {
  scanned(path, each(Encoding.all).encode(contents)).mentions["b.php"].may_be_used
}

test may_use {
  "a.php", `<a href="b.php?c&amp;d">`                        => false
  "f/b.php", `<a href=b.php>`                                => false
  "a.inc", `<a <?= $a->b ?> href='<?= $top ?>/b.php'>`       => false
  "a.shtml", `<link rel=next href="b.php">`                  => false
  "a.asp", `<iframe src="b.php"></iframe>`                   => false
  "a.html", `<a href="https://cdn.example/b.php">`           => false
  "a.html", `<script src="https://cdn.example/b.php">`       => true
  "a.php", `<a href="b.php"><?php $href = "b.php"`           => true
  "a.php", `<script src="b.php"></script><a href="b.php">`   => true
  "a.php", `<?php echo "?>"; include "b.php" ?>`             => true
  "a.shtml", `<a href="b.php"><!--#include file="b.php" -->` => true
}

// The ways in which other programs write a file's name.
type Spelling =
  | json_string
  | ascii_json
  | single_quoted
  | template_string
  | markup_in_script
  | xml_text
  | markup_in_feed
  | data_attribute
  | bare_attribute
  | lazy_srcset
  | query

// Returns a file that names `name` in this way, and its path.
fn Spelling.file_naming(self, name: Str) -> (Str, Text) {
  href = name.percent_encode()
  match self {
    :json_string => ("a.json", "[\"it's\", {json.quote(name)}, 1]")
    :ascii_json =>
      ("a.json", "[\"{"/{name}".to_utf16().map(unit => "\\u{unit.hex(4)}").join("")}\"]")
    :single_quoted => ("a.js", "show('big', '{name.replace("'", "\\'")}');")
    :template_string => ("a.js", "show(`{name}`);")
    :markup_in_script => ("a.json", json.quote("<p>\n<img src=\"{name}\">").replace("/", "\\/"))
    :xml_text => ("a.xml", "<url>\n  {html_escaped(name)}\n</url>")
    :markup_in_feed => ("a.xml", "<item>{html_escaped("<img src=\"{name}\">")}</item>")
    :data_attribute => ("a.html", "<a data-zoom=\"{html_escaped(name)}\">")
    :bare_attribute => ("a.php", "<img alt=x src={href} width=9>")
    :lazy_srcset => ("a.html", "<img data-lazy=\"{name.replace(" ", "%20")} 1x, b.png 2x\">")
    :query => ("a.html", "<img src=\"thumb.php?file={href}&amp;size=9\">")
  }
}

fn html_escaped(text: Str) -> Text {
  var escaped = ""
  escaped.add_html_escaped(text)
  escaped
}

const name_parts: [Str] = ["", " ", "(1)", ",", "'", "&", "=", ";", "+", "@", "[", "é", "🐈", "/d"]

test "whatever a file is called, and however that's spelled, it's mentioned" {
  spelling = each(Spelling.all)
  for first in name_parts {
    for second in name_parts {
      for extension in if spelling is :lazy_srcset { ["jpg", "avif"] } else { ["jpg", "docx"] } {
        name = "a{first}b{second}.{extension}"
        (path, contents) = spelling.file_naming(name)
        expect scanned(path, contents).mentions.keys().has(name)
      }
    }
  }
}

test "a stylesheet that Notepad saved as Unicode still needs its images" {
  contents = "\u{feff}a \{ b: url(b.png) }".to_utf16().flat_map(unit => copy unit.le_bytes()[..])
  expect scanned("a.css", contents).needs.keys() == ["b.png"]
}

type Encoding = utf8 | utf8_with_mark | utf16_le | utf16_be | latin1 | utf8_with_stray_byte

fn Encoding.encode(self, text: Str) -> List<u8> {
  marked = "\u{feff}{text}"
  match self {
    :utf8 => copy text.bytes
    :utf8_with_mark => copy marked.bytes
    :utf16_le => marked.to_utf16().flat_map(unit => copy unit.le_bytes()[..])
    :utf16_be => marked.to_utf16().flat_map(unit => copy unit.be_bytes()[..])
    :latin1 => text.to_utf16().map(unit => u8(unit))
    :utf8_with_stray_byte => concat([text, " ", [0xa9]])
  }
}

test "every kind of file refers to the same image in every encoding" {
  (path, text) = each(
    ("a.html", `<img src="café.png">`),
    ("a.xhtml", `<img src="café.png"/>`),
    ("a.svg", `<svg><image href="café.png"/></svg>`),
    ("a.css", `a { b: url(café.png) }`),
    ("a.js", `show("café.png")`),
    ("a.php", `<img src="café.png">`),
    ("a.xml", `<url>café.png</url>`),
  )
  expect scanned(path, each(Encoding.all).encode(text)).references().has("café.png")
}

// Every place in a stylesheet where a line can end, and what may come before or after that.
table CssPiece  | text: Str {
  line_end      | "\n"
  continuation  | "\\\n"
  hex_escape    | "\\61\n"
  backslash     | "\\"
  quote         | "\""
  open_url      | "url("
  open_string   | " url(\""
  close_url     | ")"
  import_rule   | "@import "
  open_comment  | "/*"
  close_comment | "*/"
  file_name     | "a b.png"
  image         | " url(c.png)"
}

test "any stylesheet has the same references whatever its line ends" (
  pieces: List<CssPiece>,
  encoding: Encoding,
) {
  text = pieces.map(piece => piece.text).join("")
  expected = scanned("a.css", encoding.encode(text))
  for line_end in ["\r\n", "\r"] {
    expect scanned("a.css", encoding.encode(text.replace("\n", line_end))) == expected
  }
}

test "a name on a line of its own is mentioned whatever the line ends" {
  playlist = ["#EXTM3U", "part 1.mp4", "part 2.mp4"].join(each("\n", "\r\n", "\r"))
  expect scanned("a.m3u8", playlist).mentions.has("part 1.mp4")
}

test "a stylesheet is read in the charset that it declares" {
  russian = concat([`@charset "windows-1251"; a { b: url(`, [0xff], `.png) }`])
  expect scanned("a.css", russian).needs.keys() == ["я.png"]

  // If that line can be read, the file isn't in UTF-16, and browsers know it.
  expect scanned("a.css", `@charset "UTF-16"; a { b: url(я.png) }`).needs.keys() == ["я.png"]
}

test "a script's name that leads up from a page is kept, on a site that's in a folder too" {
  shop = Home.parse("https://example.com/shop/") else panic("that's an address")
  expect scan(shop, "a.js", `show("../../img/b.png")`).mentions.keys() == ["img/b.png"]
}
