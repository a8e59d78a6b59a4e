import ./folders

// What an href in blog/post.html names, on a site at https://example.com/.
fn named(href: Str) -> Target? { named_at("https://example.com", "blog/post.html", href) }

fn named_at(site: Str, file: Str, href: Str) -> Target? {
  home = Home.parse(site) else panic("the tests use valid addresses")
  home.target(try home.location_of(file).follow(href))
}

test named {
  "a.png"                            => :file("blog/a.png")
  "../a.png?v=2#top"                 => :file("a.png")
  "../../../a.png"                   => :file("a.png")
  "/img//a.png"                      => :file("img/a.png")
  " ..\\img\\a\n.png "               => :file("img/a.png")
  "my%20cat.png"                     => :file("blog/my cat.png")
  "100%.png"                         => :file("blog/100%.png")
  "./a:b.png"                        => :file("blog/a:b.png")
  "/"                                => :file("")
  "."                                => :file("blog/")
  "../team/"                         => :file("team/")
  "#top"                             => :file("blog/post.html")
  "HTTP://WWW.Example.com:443/a.png" => :file("a.png")
  "//example.com"                    => :file("")
  "https://cdn.example/a.png"        => :perhaps("a.png")
  "mailto:ann@example.com"           => none
  "data:image/png;base64,AAAA"       => none
}

test "a site may be in a folder of its host" {
  site = "https://example.com/shop"
  expect named_at(site, "a.html", "/shop/b.png") == :file("b.png")
  expect named_at(site, "a.html", "/shop") == :file("")
  expect named_at(site, "a.html", "/shopping/b.png") == :outside
  expect named_at(site, "a.html", "../b.png") == :outside
}

test "a home has to be a whole web address" {
  expect Home.parse(each("example.com", "/shop", "ftp://example.com", "")) is none
}

test relative_href {
  "a.html", "b.html"              => "b.html"
  "a.html", "index.html"          => "./"
  "a/index.html", "a/index.php"   => "index.php"
  "old/a.html", "new/index.html"  => "../new/"
  "x/y/a.html", "x/our team.html" => "../our%20team.html"
}

table Name | text: Str {
  plain    | "a"
  index    | "index.html"
  spaced   | "a b"
  escaped  | "%41"
  scheme   | "x:y?#"
  accented | "é"
}

type Names = List<Name> where not it.is_empty()

test "a relative href leads to its file" (from: Names, to: Names) {
  from_file = from.map(name => name.text).join("/")
  to_file = to.map(name => name.text).join("/")
  href = relative_href(from_file, to_file)
  some(:file(name)) =
    named_at("https://example.com/shop/", from_file, href) else panic("it's on the site")
  expect folders.meanings(name)[0] == to_file
}
