import random
import ./random_sites { pick }
import ./samples { redirect_to, situation_of }
import ./skips

fn Plan.uploaded(self) -> List<Text> { @uploads.map(upload => copy upload.permit.path) }

test "only what differs is uploaded, in link order" {
  plan = make(
    situation_of(
      built: [
        ("index.html", "<a href=team><img src=logo.png>"),
        ("logo.png", "logo"),
        ("team/ann.png", "ann"),
        ("team/index.html", "<img src=ann.png>"),
      ],
      published: [("index.html", "<img src=logo.png>"), ("logo.png", "logo")],
    )
  )
  expect plan.uploaded() == ["team/ann.png", "team/index.html", "index.html"]
}

test "a page whose image is missing is held, with the menu that would mention it" {
  plan = make(
    situation_of(
      built: [
        ("index.html", "<a href=team>"),
        ("other.html", "<a href=nowhere.html>"),
        ("team/index.html", "<img src=ann.png>"),
      ],
      published: [("index.html", "home")],
    )
  )
  expect plan.uploaded() == ["other.html"]
  expect plan.held.into_list() == [
    ("team/index.html", :blocked(:lacks("team/ann.png"))),
    ("index.html", :waits_for("team/index.html")),
  ]
}

test "a missing name in a server page holds nothing, and isn't reported" {
  page = each("a.php", "a.shtml")
  plan =
    make(situation_of([("index.html", "<a href={page}>"), (page, "<img src=b.png><a href=c/>")]))
  expect plan.uploaded() == [Text(page), "index.html"] and plan.broken.is_empty()
}

test "a page may use an image that the client uploaded" {
  situation = situation_of([("a.html", "<img src=b.png>")], by_client: [("b.png", "photo")])
  expect make(situation).uploaded() == ["a.html"]
}

test "the client's edit stays until it's approved, and holds nothing else up" {
  var situation = situation_of(
    built: [("a.css", "second"), ("a.html", "<link rel=stylesheet href=a.css>")],
    published: [("a.css", "first")],
    by_client: [("a.css", "edited")],
  )
  plan = make(situation)
  expect plan.uploaded() == ["a.html"]
  expect plan.conflicts.map(conflict => conflict.change) == [:edited]

  situation.approvals.push(plan.conflicts[0].approval)
  expect make(situation).uploaded() == ["a.css", "a.html"]
}

test "a page is held if the client deleted its image" {
  var situation = situation_of(
    built: [("a.html", "<img src=b.png>"), ("b.png", "photo")],
    published: [("b.png", "photo")],
  )
  situation.hosted.clear()
  plan = make(situation)
  expect plan.uploaded().is_empty()
  expect plan.conflicts.map(conflict => "{conflict.approval}") == ["b.png@deleted"]
}

test "new stylesheets that import each other are held, since neither can go first" {
  plan = make(situation_of([("a.css", "@import 'b.css';"), ("b.css", "@import 'a.css';")]))
  expect plan.uploaded().is_empty() and plan.held.size == 2
}

test "a moved page goes up, then the older redirects follow it, and then it leaves its own" {
  plan = make(
    situation_of(
      built: [("c.html", "new")],
      published: [("z.html", redirect_to("b.html")), ("b.html", "old")],
      moves: "b.html -> c.html",
    )
  )
  expect plan.uploaded() == ["c.html", "z.html", "b.html"]
}

test "a page can move back to an address that redirects to it" {
  plan = make(
    situation_of(
      built: [("b.html", "new")],
      published: [("b.html", redirect_to("a.html")), ("a.html", "old")],
      moves: "a.html -> b.html",
    )
  )
  expect plan.uploaded() == ["b.html", "a.html"]
}

test "a page stays where it is while the client's own redirect leads to it" {
  plan = make(
    situation_of(
      built: [("c.html", "new")],
      published: [("b.html", "old")],
      by_client: [("a.html", redirect_to("b.html"))],
      moves: "b.html -> c.html",
    )
  )
  expect plan.uploaded() == ["c.html"]
  expect plan.held.into_list() == [("b.html", :blocked(:redirected_from("a.html")))]
  expect plan.conflicts.map(conflict => conflict.approval.path) == ["a.html"]
}

const gone_and_moved = "a.html -> gone\nb.html -> c.html"

test "a redirect that's gone and needn't wait isn't rewritten first" {
  plan = make(
    situation_of(
      built: [("c.html", "new")],
      published: [("a.html", redirect_to("b.html")), ("b.html", "old")],
      moves: gone_and_moved,
    )
  )
  expect plan.all_steps().map(step => Text(step.path())) == ["c.html", "a.html"]
  expect plan.uploaded() == ["c.html"]
}

test "a redirect that's gone only waits if its page's new address is held" {
  plan = make(
    situation_of(
      built: [("c.html", "<img src=missing.png>")],
      published: [("a.html", redirect_to("b.html")), ("b.html", "<a href=a.html>")],
      moves: gone_and_moved,
    )
  )
  expect plan.held.keys() == ["c.html", "b.html"] and plan.waiting.keys() == ["a.html"]
}

test "the client's redirect that's gone only follows its page once that's approved" {
  var situation = situation_of(
    built: [("c.html", "new")],
    published: [("b.html", "<a href=a.html>")],
    by_client: [("a.html", redirect_to("b.html"))],
    moves: gone_and_moved,
  )
  plan = make(situation)
  expect plan.uploaded() == ["c.html"] and plan.conflicts.size == 1

  situation.approvals.push(plan.conflicts[0].approval)
  expect make(situation).uploaded() == ["c.html", "a.html", "b.html"]
}

test "a move to a page that doesn't exist is held" {
  plan = make(situation_of([], [("a.html", "old")], moves: "a.html -> typo.html"))
  expect plan.held.into_list() == [("a.html", :blocked(:no_real_page("typo.html")))]
  expect plan.waiting.is_empty()
}

test "a new page may link to an old address that's going to redirect to it" {
  plan = make(situation_of([("b.html", "<a href=a.html>")], moves: "a.html -> b.html"))
  expect plan.uploaded() == ["b.html", "a.html"]
}

test "a page that replaces a redirect waits for new pages, though they link to its old address" {
  plan = make(
    situation_of(
      built: [
        ("b.html", "<a href=index.html>"),
        ("index.html", "<a href=z.html>"),
        ("z.html", "<a href=c/d.html>"),
      ],
      published: [("b.html", redirect_to("missing.html"))],
      moves: "c/d.html -> b.html",
    )
  )
  expect plan.uploaded() == ["z.html", "index.html", "b.html", "c/d.html"]
}

test "a menu in a script waits for the new page that it mentions" {
  plan = make(situation_of([("menu.js", "go('b.html')"), ("b.html", "new")], published: [
    ("menu.js", ""),
  ]))
  expect plan.uploaded() == ["b.html", "menu.js"]
}

test "a menu in a script waits for a new page that it names without a slash at the end" {
  built: [(Str, Str)] = [("menu.js", `go("/team")`), ("team/index.html", "new")]
  expect make(situation_of(built, [("menu.js", "")])).uploaded() == ["team/index.html", "menu.js"]
}

test "any menu waits for a new page, by whichever of its addresses it names it" {
  (menu, form) = each(
    ("index.html", `<a href="@">`),
    ("index.html", `<option value="@">`),
    ("index.html", `<button onclick="location='@'">`),
    ("menu.js", `go("@")`),
    ("menu.json", `[{"url": "@"}]`),
    ("sitemap.xml", "<loc>@</loc>"),
  )
  index = each("index.html", "index.htm", "index.php")
  page = "our/team/{index}"
  for start in ["/", "", "./", "https://example.com/"] {
    for end in ["", "/", "/{index}", "#top", "?from=menu"] {
      contents = form.replace("@", "{start}our/team{end}")
      built: [(Str, Str)] = [
        (menu, contents),
        (page, `<link rel=stylesheet href="/a.css">`),
        ("a.css", "url(missing.png)"),
      ]
      expect make(situation_of(built, [(menu, "")])).held.get(menu) == :waits_for(page)
    }
  }
}

test "a page may embed another by its folder's name" {
  page = each("map/index.html", "map/index.htm", "map/index.php")
  plan = make(situation_of([("a.html", "<object data=/map></object>"), (page, "")]))
  expect plan.uploaded() == [Text(page), "a.html"]
}

test "a page that embeds a folder, or redirects to it, is said to wait for the folder's page" {
  page = each("<embed src=/map/>", redirect_to("/map/"))
  plan = make(situation_of([("a.html", page), ("map/index.htm", "<img src=missing.png>")]))
  expect plan.held["a.html"] == :waits_for("map/index.htm")
}

test "one plan swaps a folder's page for another kind, and the redirects to the folder live on" {
  (old_page, new_page) = each(("f/index.html", "f/index.php"), ("f/index.php", "f/index.htm"))
  plan = make(
    situation_of(
      built: [("index.html", "<a href=f/>"), (new_page, "new")],
      published: [("index.html", "<a href=f/>"), (old_page, "old"), ("a.html", redirect_to("f/"))],
      by_client: [("b.html", redirect_to("/f"))],
      moves: "{old_page} -> gone",
    )
  )
  expect plan.all_steps().map(step => Text(step.path())) == [Text(new_page), Text(old_page)]
  expect plan.conflicts.is_empty() and plan.broken.is_empty() and plan.waiting.is_empty()
}

test "a redirect to another site that leaves the build isn't taken to have moved to its twin" {
  away = redirect_to("https://jobs.example/")
  plan = make(situation_of([("jobs.html", away)], [("jobs.html", away), ("careers.html", away)]))
  expect plan.held.is_empty()
}

test "a page whose refresh only scrolls it is published" {
  expect make(situation_of([("a.html", redirect_to("#main"))])).uploaded() == ["a.html"]
}

test "a sound build has nothing held, whatever kind of page it renames, copies or drops" {
  page = each(
    "<p>",
    redirect_to("index.html"),
    redirect_to("https://jobs.example/"),
    redirect_to("#main"),
    "<template>{redirect_to("missing.html")}</template>",
    "<noscript>{redirect_to("missing.html")}</noscript>",
  )
  choices: List<List<Str>> = [[], ["a.html"], ["b.html"], ["a.html", "b.html"]]
  for published in choices {
    for built in choices {
      plan = make(
        situation_of(
          built: built.map(path => (path, page[..])) + [("index.html", "home")],
          published: published.map(path => (path, page[..])),
        )
      )
      expect plan.held.is_empty() and built.all(path => plan.outcome.files.has(path))
    }
  }
}

test "a circle of redirects can be mended" {
  plan = make(
    situation_of(
      built: [("c.html", "new")],
      published: [("a.html", redirect_to("b.html")), ("b.html", redirect_to("a.html"))],
      moves: "b.html -> c.html",
    )
  )
  expect plan.uploaded() == ["c.html", "a.html", "b.html"] and plan.broken.is_empty()
}

test "a redirect on the host to a folder's name follows that folder's page when it moves" {
  plan = make(
    situation_of(
      built: [("people.html", "new")],
      published: [("about.html", redirect_to("/team")), ("team/index.html", "old")],
      moves: "team/ -> people.html",
    )
  )
  expect plan.uploaded() == ["people.html", "about.html", "team/index.html"]
  expect plan.broken.is_empty()
}

// ## Every small site

const small_site: [Str] = ["a.html", "index.html", "z/b.html"]

fn has_bit(bits: Int, position: Int) -> Bool { ((bits >> position) & 1) == 1 }

// The pages that page number `from` links to, where `links` has a bit for each other page.
fn linked_from(from: Int, links: Int) -> List<Int> {
  [0, 1].filter(other => has_bit(links, 2 * from + other)).map(other => (from + 1 + other) % 3)
}

test "from a page that was live, a visitor never reaches a link to a page that's still to come" {
  for links in 0..64 {
    for live in 0..8 {
      for lacking_image in 0..=3 { expect_no_early_link(links, live, lacking_image) }
    }
  }
}

// `live` has a bit for each page that has an older version on the host, which has no links.
fn expect_no_early_link(links: Int, live: Int, lacking_image: Int) {
  numbers: List<Int> = [0, 1, 2]
  contents = numbers.map(page => {
    image = if page == lacking_image { "<img src=missing.png>" } else { "" }
    image + linked_from(page, links).map(to => "<a href=/{small_site[to]}>").join("")
  })

  was_live = numbers.filter(page => has_bit(live, page))
  plan = make(
    situation_of(
      built: numbers.map(page => (small_site[page], contents[page][..])),
      published: was_live.map(page => (small_site[page], "old")),
    )
  )
  expect plan.uploads.size + plan.held.size == 3 and plan.held.is_empty() == (lacking_image == 3)

  var uploaded = List<Int>()
  for path in plan.uploaded() {
    uploaded.push(small_site.find(path) else panic("it's one of the pages"))
    var reached = copy was_live
    for _ in numbers {
      reached += uploaded
        .filter(page => reached.has(page))
        .flat_map(page => linked_from(page, links))
    }

    expect reached.all(page => was_live.has(page) or uploaded.has(page))
  }
}

// ## Moves and older redirects, against a model

const addresses: [Str] = ["a.php", "b.xhtml", "c/index.html", "c/d.shtml", "index.html"]

// Returns where each address leads: to itself if it's a page, or else to a page. Some are unused.
fn random_addresses(edit rng: random.Rng) -> Map<Text, Text> {
  real = addresses.filter(_ => rng.below(3) == 0)
  var leads = Map.of(real, page => (Text(page), Text(page)))
  for path in addresses {
    if not leads.has(path) and rng.below(3) == 0 {
      leads[path] = real.get(rng.below(2)) else continue
    }
  }

  leads
}

fn files_for(leads: Map<Text, Text>, release: Str) -> List<(Text, Text)> {
  leads.map(
    (path, to) => (copy path, if to == path { "{release} {path}" } else { redirect_to("/{to}") })
  )
}

// Follows addresses until one leads to itself.
fn end_of(leads: Map<Text, Text>, start: Str) -> Text? {
  var at = Text(start)
  for _ in addresses { at = try leads.get(at) }
  if leads.get(at) == at { at } else { none }
}

test "if every address still leads to a page, one plan has each reach it in one hop" (seed: u64) {
  var rng = random.new(seed)
  for _ in 0..50 {
    live = random_addresses(edit rng)
    built = random_addresses(edit rng)
    var leads = copy live, moves = ""
    for path, to in built { leads[path] = to }
    for path in addresses {
      to = addresses[rng.below(addresses.size)]
      if built.has(path) or to == path or rng.below(2) == 0 { continue }
      leads[path] = to
      moves += "{path} -> {to}\n"
    }

    if leads.any((path, _) => end_of(leads, path) is none) { continue }
    (new_files, old_files) = (files_for(built, "new"), files_for(live, "old"))
    plan = make(
      situation_of(
        built: new_files.map(file => (file.0[..], file.1[..])),
        published: old_files.map(file => (file.0[..], file.1[..])),
        moves: moves,
      )
    )
    expect plan.held.is_empty() and plan.broken.is_empty() and plan.removals.is_empty()
    for path, _ in leads {
      expect end_of(leads, path)
        == plan.outcome.file_for(plan.outcome.files[path].destination() else path)
    }
  }
}

// The same files, but with links between the pages.
fn linked_files(edit rng: random.Rng, leads: Map<Text, Text>, release: Str) -> Map<Text, Text> {
  var files = Map.of_pairs(files_for(leads, release))
  for _, edit contents in files {
    if is_redirect(contents) { continue }
    for _ in 0..rng.below(4) { contents += "<a href=/{pick(edit rng, addresses)}>" }
  }

  files
}

// Plans and writes until nothing is left, as a run does. Returns the last plan.
fn run_to_end(built: Map<Text, Text>, edit live: Map<Text, Text>, moves: Str) -> Plan {
  for _ in 0..8 {
    plan = make(situation_of(as_pairs(built), as_pairs(live), moves: moves))
    if plan.all_steps().is_empty() { return plan }
    for step in plan.next_steps() {
      if step is :upload(upload) {
        live[step.path()] = upload.version.generated?.utf8_lossy() else built[step.path()]
      } else {
        _ = live.swap_remove(step.path())
      }

      now = situation_of([], as_pairs(live))
      expect broken.find(now.live_site(), now).all(link => link.fault is not :bad_redirect)
    }
  }

  panic("the run goes on for ever")
}

test "if every address leads to a page or is gone, one run does it all, whatever links there are" (
  seed: u64,
) {
  var rng = random.new(seed)
  for _ in 0..50 {
    (before, after) = (random_addresses(edit rng), random_addresses(edit rng))
    var leads = copy before, moves = ""
    leads["gone"] = "gone"
    for path, to in after { leads[path] = to }
    for path in addresses {
      to = if rng.below(2) == 0 { "gone" } else { pick(edit rng, addresses) }
      if after.has(path) or to == path or rng.below(4) == 0 { continue }
      leads[path] = to
      moves += "{path} -> {to}\n"
    }

    if leads.any((path, _) => end_of(leads, path) is none) { continue }
    if after.any((path, _) => end_of(leads, path) == "gone") { continue }
    var live = linked_files(edit rng, before, "old")
    plan = run_to_end(linked_files(edit rng, after, "new"), edit live, moves)
    for _, hold in plan.held {
      // The one exception is a move to a redirect that has gone with its page.
      expect hold is :blocked(:no_real_page(to))
        and end_of(leads, to) == "gone"
        and not live.has(to)
    }

    for path in addresses {
      if not leads.has(path) { continue }
      if end_of(leads, path) != "gone" {
        expect end_of(leads, path)
          == plan.outcome.file_for(plan.outcome.files[path].destination() else path)
      } else if live.has(path) and plan.held.is_empty() {
        expect plan.waiting.has(path) and live.any((_, contents) => contents.contains("/{path}"))
      }
    }
  }
}

test "a move to a redirect that has gone with its page is held, like any move to nowhere" {
  var live = Map<Text, Text>()
  live["a.html"] = "old"
  live["b.html"] = redirect_to("c.html")
  live["c.html"] = "older"
  plan = run_to_end(Map(), edit live, "a.html -> b.html\nc.html -> gone")
  expect live.is_empty()
    and plan.held.into_list() == [("a.html", :blocked(:no_real_page("b.html")))]
}

// ## Folders, against a model

const index_files: [Str] = ["f/index.html", "f/index.htm", "f/index.php"]

// Two releases of a site in which r.html refers to the folder f.
data FolderStory {
  live: Map<Text, Text> = Map(),
  built: Map<Text, Text> = Map(),
  moves: Map<Text, Text> = Map(),
  reference: Text,
}

fn random_story(edit rng: random.Rng) -> FolderStory {
  forms = ["<a href=@>", "<embed src=@>", "<script>go('@')</script>", copy redirect_to("@")[..]]
  reference = pick(edit rng, forms).replace("@", pick(edit rng, ["/f/", "/f", "f/?a"]))
  var story = FolderStory { reference }
  story.live["o.html"] = "other"
  story.built["o.html"] = "other"
  if rng.below(4) > 0 {
    story.live["r.html"] = pick(edit rng, [reference, reference, "old"])
  }

  if rng.below(3) > 0 { story.built["r.html"] = reference }

  away = redirect_to("/o.html")
  for path in index_files {
    if rng.below(2) == 0 {
      story.live[path] = pick(edit rng, ["old {path}", "old {path}", away])
    }

    match rng.below(7) {
      0 | 1 | 2 => story.built[path] = pick(edit rng, [
        "new {path}",
        "new {path}",
        "<img src=missing.png>",
        away,
        redirect_to("./"),
      ])
      3 | 4 => story.moves[path] = "gone"
      5 => story.moves[path] = pick(edit rng, ["o.html", "missing.html"])
      else => {}
    }
  }

  story
}

fn shown_in(files: Map<Text, Text>) -> Text? {
  index_files.first_where(path => files.has(path)).map(path => Text(path))
}

fn is_redirect(contents: Str) -> Bool { contents.contains("refresh") }

// Whether r.html has a reference that leads to no page, or a redirect that takes a second hop.
fn FolderStory.lets_visitors_down(self) -> Bool {
  if @live.get("r.html") != @reference { return false }
  page = shown_in(@live) else return true
  is_redirect(@reference) and is_redirect(@live[page])
}

fn FolderStory.is_builds_own_live(self) -> Bool {
  shown_in(@built) is some(page) and @live.get(page) == @built[page]
}

fn as_pairs(files: Map<Text, Text>) -> List<(Str, Str)> {
  var pairs = List<(Str, Str)>()
  for path, contents in files { pairs.push((path, contents)) }
  pairs
}

fn FolderStory.plan(self) -> Plan {
  moves = @moves.map((from, to) => "{from} -> {to}\n").join("")
  make(situation_of(as_pairs(@built), as_pairs(@live), moves: moves))
}

fn FolderStory.take_step(edit self, step: Step) {
  path = step.path()
  was_sound = not @lets_visitors_down()
  if step is :upload(upload) {
    @live[path] = upload.version.generated?.utf8_lossy() else @built[path]
  } else {
    expect @moves.get(if path == "r.html" { shown_in(@live) else "" } else { path }) == "gone"
      or not was_sound
    if @live.get("r.html") == @reference and shown_in(@live) == path {
      expect @is_builds_own_live()
    }

    _ = @live.swap_remove(path)
  }

  // A link may go up dead if there's no page for it to wait for.
  is_hopeless_link = path == "r.html"
    and shown_in(@built) is none
    and (@reference.starts_with("<a") or @reference.starts_with("<script"))
  expect not @lets_visitors_down() or not was_sound or is_hopeless_link
}

test "whichever index pages come and go, a reference to their folder is never let down" (
  seed: u64,
) {
  var rng = random.new(seed)
  for _ in 0..200 {
    var story = random_story(edit rng)
    for _ in 0..8 {
      for step in story.plan().next_steps() { story.take_step(step) }
    }

    plan = story.plan()
    expect plan.all_steps().is_empty()
    if story.live.get("r.html") == story.reference and not story.reference.starts_with("<script") {
      expect plan.broken.any(link => link.file == "r.html") == story.lets_visitors_down()
    }

    // Once the build's own page is live, the folder holds nothing up, and keeps nothing that's
    // gone.
    if story.is_builds_own_live() and not is_redirect(story.reference) {
      expect story.built.get("r.html") is none
        or story.live.get("r.html") == story.reference
        or index_files.any(path => plan.held.has(path))
      expect story.moves.all((path, fate) => fate != "gone" or not story.live.has(path))
        or story.live.any((_, contents) => contents == redirect_to("./"))
    }
  }
}

// ## Merges

test "a merge waits for the new pages that its result mentions, and for no others" {
  is_mentioned = each(true, false)
  (plain, menu) = ("<p>Home", "<a href=/new>")
  plan = make(
    situation_of(
      built: [
        ("index.html", if is_mentioned { plain } else { menu }),
        ("new/index.html", "<img src=missing.png>"),
      ],
      published: [("index.html", "")],
      by_client: [("index.html", "edited")],
      merged: [("index.html", if is_mentioned { menu } else { plain })],
    )
  )
  expect plan.held.has("index.html") == is_mentioned
  expect plan.kept.has("index.html") != is_mentioned
}

test "a missing image that only the build's side shows neither holds a merge nor is reported" {
  plan = make(
    situation_of(
      built: [("a.html", "<img src=missing.png>")],
      published: [("a.html", "")],
      by_client: [("a.html", "edited")],
      merged: [("a.html", "merged")],
    )
  )
  expect plan.uploaded() == ["a.html"] and plan.broken.is_empty()
}

test "a held merge keeps a file that only its result refers to" {
  plan = make(
    situation_of(
      built: [("a.html", "built")],
      published: [("a.html", ""), ("old.png", "photo")],
      by_client: [("a.html", "edited")],
      merged: [("a.html", "<img src=old.png><img src=missing.png>")],
    )
  )
  expect plan.held.has("a.html") and plan.removals.is_empty()
}

test "an index page that has the client's edits takes its folder over from one that's gone" {
  plan = make(
    situation_of(
      built: [("index.html", "<a href=f/>"), ("f/index.htm", "built")],
      published: [("index.html", "<a href=f/>"), ("f/index.html", "old"), ("f/index.htm", "")],
      by_client: [("f/index.htm", "edited")],
      moves: "f/index.html -> gone",
      merged: [("f/index.htm", "edited")],
    )
  )
  expect plan.removals.map(removal => copy removal.path) == ["f/index.html"]
}

// ## Skipped files

test "a skipped file is left alone and isn't a problem, wherever it is and whatever is approved" {
  path = each("a.html", "a.png")
  built: List<(Str, Str)> = each([], [(path, "<img src=missing.png>")])
  var situation = situation_of(
    built: built + [("index.html", "home")],
    published: each([], [(path, "old")]),
    by_client: each([], [(path, "edited")]),
    moves: if built.is_empty() { each("", "a.html -> index.html", "a.html -> gone") } else { "" },
    skip: ["a.*"],
  )
  if each(false, true) { situation.approvals.push(situation.conflict(path).approval) }
  plan = make(situation)
  expect plan.all_steps().map(step => Text(step.path())) == ["index.html"]
  expect plan.skipped == built.map(file => Text(file.0))
  expect plan.waiting.is_empty() and plan.conflicts.is_empty()
  expect plan.held.is_empty() and plan.broken.is_empty()
}

test "a page that needs a skipped image is held, unless the host has some version of that" {
  built: [(Str, Str)] = [("a.html", "<img src=b.png>"), ("b.png", "new")]
  plan = make(situation_of(built, skip: ["b.png"]))
  expect plan.uploads.is_empty()
    and plan.held.into_list() == [("a.html", :blocked(:lacks("b.png")))]
  expect plan.broken == [BrokenLink { file: "a.html", target: "b.png", fault: :missing_asset }]

  hosted = make(situation_of(built, by_client: [("b.png", "theirs")], skip: ["b.png"]))
  expect hosted.uploaded() == ["a.html"] and hosted.broken.is_empty()
}

// Markup that may name a file, with @ for the name, and % for some of the server's code.
table Markup   | text: Str {
  stylesheet   | `<link rel="stylesheet" href="@">`
  versioned    | `<script src="@?v=%"></script>`
  amid_code    | `<img %src=@ alt="%">`
  candidates   | `<img srcset="% 1x, @ 2x">`
  style        | `<style>%a { b: url(@) }</style>`
  inline_frame | `<iframe srcdoc="<img src=@>"></iframe>`
  base         | `<base href="/f/g/">`
  code         | "%"
  put_together | `<img src="%@"><img src="@%">`
  link         | `<a href="@">`
  comment      | `<!-- <img src="@"> -->`
  script       | `<script>load("@")</script>`
  elsewhere    | `<img src="//cdn.example/@">`
}

type FileName = Text where it is "b.png" | "/b.png" | "../b.png" | "g/b.png"

test "a server page waits for a skipped file just when the same HTML would" (
  pieces: List<(Markup, FileName)>,
) {
  (path, code) = each(
    ("f/a.php", `<?php if ($a->b) f("b.png", '<img src="b.png">') ?>`),
    ("f/a.shtml", `<!--#include virtual="b.png" -->`),
  )
  markup = pieces.map(((piece, name)) => piece.text.replace("@", name)).join("")
  (page, plain) = (markup.replace("%", code), markup.replace("%", "data: "))
  images: List<(Str, Str)> = [
    ("b.png", ""),
    ("f/b.png", ""),
    ("f/g/b.png", ""),
    ("f/g/g/b.png", ""),
  ]
  for (image, _) in images {
    situation = situation_of(images + [(path, page), ("f/a.html", plain)], skip: [image])
    plan = make(situation)
    is_needed = situation.built["f/a.html"].document.needs.has(image)
    expect plan.held.get(path) == if is_needed { :waits_for(image) } else { none }
    expect plan.broken.all(link => link.file != path)

    on_host = situation_of(images + [(path, page)], by_client: [(image, "theirs")], skip: [image])
    expect make(on_host).held.is_empty()
  }
}

test "a server page waits for a skipped image that the client has deleted" {
  var situation =
    situation_of([("a.php", "<img src=b.png>"), ("b.png", "")], [("b.png", "")], skip: ["b.png"])
  situation.hosted.clear()
  expect make(situation).held.get("a.php") == :waits_for("b.png")
}

test "a move to a skipped page is held, unless the host has a real page there" {
  on_host: List<(Str, Str)> = each([], [("b.html", "theirs")], [("b.html", redirect_to("c.html"))])
  plan = make(
    situation_of(
      built: [("b.html", "new")],
      published: [("a.html", "old"), ("c.html", "other")],
      by_client: on_host,
      moves: "a.html -> b.html",
      skip: ["b.html"],
    )
  )
  is_real = on_host.any(file => file.1 == "theirs")
  expect plan.uploaded().has("a.html") == is_real and plan.held.has("a.html") != is_real
}

test "a page stays where it is while a skipped redirect leads to it" {
  is_gone = each(false, true)
  plan = make(
    situation_of(
      built: [("c.html", "new")],
      published: [("a.html", redirect_to("b.html")), ("b.html", "old")],
      moves: if is_gone { "b.html -> gone" } else { "b.html -> c.html" },
      skip: ["a.html"],
    )
  )
  expect plan.uploaded() == ["c.html"] and plan.removals.is_empty()
  expect plan.waiting.has("b.html") == is_gone and plan.held.has("b.html") != is_gone
}

test "older redirects follow a skipped page's move" {
  plan = make(
    situation_of(
      built: [("c.html", "new")],
      published: [("a.html", redirect_to("b.html")), ("b.html", "old")],
      moves: "b.html -> c.html",
      skip: ["b.html"],
    )
  )
  expect plan.uploaded() == ["c.html", "a.html"] and plan.held.is_empty()
}

test "both versions of a skipped file keep what they refer to, and only the host's is broken" {
  plan = make(
    situation_of(
      built: [("a.html", "<img src=b.png><a href=x.html>")],
      published: [
        ("a.html", "<img src=c.png><a href=y.html>"),
        ("b.png", ""),
        ("c.png", ""),
        ("d.png", ""),
      ],
      skip: ["a.html"],
    )
  )
  expect plan.removals.map(removal => copy removal.path) == ["d.png"]
  expect plan.waiting.keys().sorted() == ["b.png", "c.png"]
  expect plan.broken == [BrokenLink { file: "a.html", target: "y.html", fault: :missing_page }]
}

test "a skipped index page that isn't live doesn't take its folder over from one that's gone" {
  plan = make(
    situation_of(
      built: [("index.html", "<a href=f/>"), ("f/index.php", "new")],
      published: [("index.html", "<a href=f/>"), ("f/index.html", "old")],
      moves: "f/index.html -> gone",
      skip: ["*.php"],
    )
  )
  expect plan.all_steps().is_empty() and plan.waiting.keys() == ["f/index.html"]
}

test "a menu waits for a skipped new page, and so does all that waits for the menu" {
  (menu, form) = each(("menu.html", `<a href="@">`), ("menu.js", `go("@")`))
  page = each("new/index.html", "new/index.php")
  contents = form.replace("@", each("/new", "/new/", "/{page}"))
  plan = make(
    situation_of(
      built: [(menu, contents), (page, "new"), ("a.html", "<embed src={menu}>"), ("b.html", "")],
      published: each([], [(menu, "")]),
      skip: ["new/*"],
    )
  )
  expect plan.uploaded() == ["b.html"]
  expect plan.held.into_list() == [(Text(menu), :waits_for(page)), ("a.html", :waits_for(menu))]
}

test "a menu doesn't wait for a skipped file that isn't a new page" {
  (target, published, is_deleted) =
    each(("a.pdf", false, false), ("a.html", true, false), ("a.html", true, true))
  var situation = situation_of(
    built: [("index.html", "<a href={target}>"), (target, "new")],
    published: if published { [(target, "old")] } else { [] },
    skip: ["a.*"],
  )
  if is_deleted { situation.hosted.clear() }
  plan = make(situation)
  expect plan.uploaded() == ["index.html"]
  expect plan.broken.is_empty() == situation.hosted.has(target)
}

test "a menu doesn't wait for a skipped index page if the folder will show another" {
  other: List<(Str, Str)> = [("f/index.php", "other")]
  is_live = each(false, true)
  plan = make(
    situation_of(
      built: other + [("index.html", "<a href=f/>"), ("f/index.html", "new")],
      published: if is_live { copy other } else { [] },
      skip: ["f/index.html"],
    )
  )
  expect plan.uploaded().last() == "index.html" and plan.broken.is_empty()
}

// ## Other sites

// The places where an address can be written.
const address_forms: [(Str, Str)] = [
  ("a.html", `<a href="@">`),
  ("a.html", `<embed src="@">`),
  ("a.html", `<img srcset="@ 2x">`),
  ("a.html", `<link rel=preconnect href="@">`),
  ("a.html", `<form action="@">`),
  ("a.html", `<option value="@">`),
  ("a.html", `<button onclick="location='@'">`),
  ("a.html", `<script>go("@")</script>`),
  ("a.html", `<!--[if IE]><a href="@"><![endif]-->`),
  ("a.html", `<iframe srcdoc="<a href='@'>"></iframe>`),
  ("a.html", `<meta http-equiv=refresh content="0; url=@">`),
  ("a.svg", `<image href="@"/>`),
  ("a.css", `a { b: url("@") }`),
  ("a.js", `/* See @ */`),
  ("a.js", `//See=@`),
  ("a.js", `go('https://other.example/?a=b','@')`),
  ("a.js", `css = "url(//other.example/a.png),url(@)"`),
  ("a.json", `["@"]`),
  ("a.xml", `<loc>@</loc>`),
  ("a.rss", `<item>&lt;a href=&quot;@&quot;&gt;</item>`),
  ("a.php", `<embed src="@">`),
  ("a.php", `<?php go("@") ?>`),
]

test "wherever an address is written, it holds its file just if it's on this site" {
  skip: List<skips.Pattern> = each([], ["blog/*"])
  (href, is_ours) = each(
    ("/blog/", true),
    ("https://example.com/blog/", true),
    ("//WWW.example.com/blog/index.html?a=b", true),
    ("/blog/?from=https://other.example/", true),
    ("https://other.example/blog/", false),
    ("HTTP://other.example/blog", false),
    ("//example.com.other.example/blog/index.html", false),
    ("https://other.example/?next=/blog/&a", false),
    ("https://other.example?blog/", false),
    ("https://other.example/it's?share=https://example.com/blog/", false),
    ("https://other.example/(en)/blog/", false),
    ("https://other.example/a,blog/", false),
  )
  for (path, form) in address_forms {
    contents = form.replace("@", href)
    built: [(Str, Str)] = [(path, contents), ("blog/index.html", "<img src=missing.png>")]
    plan = make(situation_of(built, skip: skip))
    expect (contents, plan.held.has(path)) == (contents, is_ours)
  }
}

test "wherever another site's address is written, an image at that path goes up first, and stays" {
  href = each("https://cdn.example/z.png", "https://cdn.example/thumb?file=z.png&w=9")
  for (path, form) in address_forms {
    if path == "a.css" and href.has('?') { continue }  // A stylesheet's queries aren't read.
    contents = form.replace("@", href)
    expect make(situation_of([(path, contents), ("z.png", "")])).uploaded() == ["z.png", Text(path)]
    expect make(situation_of([(path, contents)], [("z.png", "")])).waiting.has("z.png")
  }
}
