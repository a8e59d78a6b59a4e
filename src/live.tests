fn needing(asset: Str) -> Document { Document { needs: Set.of([Text(asset)]) } }

fn redirect_to(page: Str) -> Document { Document { redirect: :to(page) } }

fn sample() -> Site {
  Site(Map.of_pairs([
    ("logo.png", Document {}),
    ("new.html", needing("logo.png")),
    ("old.html", redirect_to("new.html")),
    ("other.html", Document { links: Set.of(["new.html"]) }),
  ]))
}

test "a page waits for what it needs, but not for what it links to" {
  expect sample().obstacle_to_put("a.html", needing("logo.png")) is none
  expect sample().obstacle_to_put("a.html", needing("cat.png")) == :lacks("cat.png")
  expect sample().obstacle_to_put("a.html", Document { links: Set.of(["b.html"]) }) is none
}

test "a redirect has to reach a real page" {
  expect sample().obstacle_to_put("a.html", redirect_to("new.html")) is none
  page = each("old.html", "missing.html", "other.html")
  expect sample().obstacle_to_put("other.html", redirect_to(page)) == :no_real_page(page)
}

test "a page can't become a redirect while one leads to it" {
  away = if each(true, false) {
    redirect_to("other.html")
  } else {
    Document { redirect: :off_site }
  }

  expect sample().obstacle_to_put("new.html", away) == :redirected_from("old.html")
}

test "a file can't be removed while it's needed" {
  expect sample().obstacle_to_removal("logo.png") == :needed_by("new.html")
  expect sample().obstacle_to_removal("new.html") == :redirected_from("old.html")
  expect sample().obstacle_to_removal("old.html") is none
}
