import ./samples { redirect_to, situation_of }

type Place = build | host | moves

test "in the build and on the host, a name is a folder's if it has an index page anywhere" {
  place = each(Place.all)
  index: List<(Str, Str)> = [(each("team/index.html", "team/index.htm", "team/index.php"), "")]
  redirect = redirect_to("/team")
  referrers: List<(Str, Str)> = [("a.html", "<a href=/team>"), ("b.html", redirect)]
  situation = situation_of(
    built: if place is :build { referrers + index } else { copy referrers },
    by_client: if place is :host { referrers + index } else { copy referrers },
    moves: if place is :moves { "team/ -> a.html" } else { "" },
  )
  expect situation.built["a.html"].document.links.keys() == ["team/"]
  expect situation.hosted["a.html"].document.links.keys() == ["team/"]
  expect situation.built["b.html"].document.destination() == "team/"
  expect situation.hosted["b.html"].document.destination() == "team/"
}

test "a file that has a folder's name is meant before that folder's index page" {
  situation = situation_of([("team/index.html", "")], [("a.html", "<a href=/team>"), ("team", "")])
  expect situation.hosted["a.html"].document.links.keys() == ["team"]
}

test "every kind of reference to a folder may leave off its last slash" {
  page = each("<a href=/team>", "<embed src=/team>", "<form action=/team>", redirect_to("/team"))
  situation = situation_of([("a.html", page), ("team/index.html", "")])
  expect Set.of(situation.built["a.html"].document.references()).keys() == ["team/"]
}
