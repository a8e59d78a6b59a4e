fn names(list: Str) -> Set<Text> { Set.of(list.words().map(word => Text(word))) }

fn file(path: Str, needs: Str = "", links: Str = "") -> (Text, Document) {
  (path, Document { needs: names(needs), links: names(links) })
}

fn order_of(live: Str, take changes: List<(Text, Document)>) -> Order {
  site = Site(Map.of(names(live).keys(), path => (path, Document {})))
  Order(site, Map.of_pairs(changes))
}

test "images go before their styles, and styles before their pages, even new versions" {
  order = order_of(each("", "a.html b.css c.png"), [
    file("a.html", needs: "b.css"),
    file("b.css", needs: "c.png"),
    file("c.png"),
  ])
  expect order.sequence() == ["c.png", "b.css", "a.html"]
}

test "new pages that link to each other all go before a menu that mentions one" {
  order = order_of("a/menu.html", [
    file("a/menu.html", links: "b.html"),
    file("b.html", links: "c.html a/menu.html"),
    file("c.html", links: "b.html a/menu.html"),
  ])
  expect order.sequence() == ["b.html", "c.html", "a/menu.html"]
}

test "a new site's front page goes last" {
  pages = "index.html news/index.html news/z.html z.html"
  order = order_of("", pages.words().map(page => file(page, links: pages)))
  expect order.sequence() == ["news/z.html", "news/index.html", "z.html", "index.html"]
}

test "a menu in a script waits for a new page, unless the page can't do without it" {
  changes: List<(Text, Document)> = [
    file("menu.js", links: "a.html"),
    file("a.html", needs: "menu.js"),
  ]
  expect order_of("menu.js", changes).sequence() == ["a.html", "menu.js"]
  expect order_of("", changes).sequence() == ["menu.js", "a.html"]
}

test "a file that's held back holds up all that waits for it" {
  order = order_of("menu.html other.html", [
    file("a.css"),
    file("new.html", needs: "a.css"),
    file("menu.html", links: "new.html"),
    file("other.html", links: "menu.html"),
  ])
  expect order.waiting_for(["a.css"], (_, _) => true).into_list()
    == [("new.html", "a.css"), ("menu.html", "new.html")]
}
