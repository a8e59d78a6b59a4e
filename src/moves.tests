import ./samples { situation_of }

fn parsed(text: Str) -> List<(Text, Fate)> {
  situation_of([("index.html", "")], moves: text).fates.into_list()
}

test "addresses are written as links are" {
  expect parsed("# Spring\r\n\r\n/our%20team.html -> /team/\r\nold news->news\r\nsale.html -> gone")
    == [
      ("our team.html", :moved_to("team/index.html")),
      ("old news/index.html", :moved_to("news/index.html")),
      ("sale.html", :gone),
    ]
}

fn mistake_in(text: Str) -> Text {
  _ = parsed(text) catch :bad_input(message) { return message.cut_text(": ").1 else "" }
  "none"
}

test mistake_in {
  "a.html b.html"                      => "expected OLD -> NEW, or OLD -> gone"
  "a.html ->"                          => `"" isn't the address of a whole HTML page`
  "a.pdf -> b.html"                    => `"a.pdf" isn't the address of a whole HTML page`
  "a.html?id=1 -> b.html"              => `"a.html?id=1" isn't the address of a whole HTML page`
  "a.html -> https://other.example/"   => "https://other.example/ isn't on this site"
  "/ -> b.html"                        => "index.html is still in the build"
  "a.html -> b.html\n/a.html -> gone"  => "a.html is listed twice"
  "a.html -> a.html"                   => "a.html would lead back to itself"
  "a.html -> b.html\nb.html -> a.html" => "b.html would lead back to itself"
}

// Every set of a folder's index pages, each in the order that a host tries them.
fn index_sets(folder: Str) -> List<List<Text>> {
  var sets: List<List<Text>> = [[]]
  for page in ["index.html", "index.htm", "index.php"] {
    sets += sets.map(pages => pages + ["{folder}/{page}"])
  }

  sets
}

// Returns what a site with these pages makes of a move, or why it's refused.
fn meaning_of(move: Str, built: [Text], hosted: [Text]) -> Text {
  situation = situation_of(
    built.map(path => (path[..], "")),
    hosted.map(path => (path[..], "")),
    moves: move,
  ) catch :bad_input(message) {
    return message.cut_text(": ").1 else ""
  }

  situation.fates
    .map((from, fate) => "{from} -> {if fate is :moved_to(to) { to } else { "gone" }}")
    .join(", ")
}

test "a folder is the host's page on the left of a move, and the build's on the right" {
  (folder, href) = each(("f", "/f/"), ("f", "/f"), ("a/f", "a/f"), ("v1.2", "/v1.2/"))
  for built in index_sets(folder) {
    for hosted in index_sets(folder) {
      shown = hosted.first() else "{folder}/index.html"
      expect meaning_of("a.html -> {href}", built, hosted) == "a.html -> {built.first() else shown}"
      expect meaning_of("{href} -> gone", built, hosted)
        == if built.first() is some(page) {
          "{page} is still in the build"
        } else {
          "{shown} -> gone"
        }
    }
  }
}

test meaning_of {
  "/v1.2 -> gone", [], ["v1.2/index.php"]                  => "v1.2/index.php -> gone"
  "a.html -> /v1.2", ["v1.2/index.htm"], []                => "a.html -> v1.2/index.htm"
  "/v1.2 -> gone", [], []                                  => `"v1.2" isn't the address of a whole HTML page`
  "/ -> gone", ["index.php"], ["index.html"]               => "index.php is still in the build"
  "f/index.html -> /f/", ["f/index.php"], ["f/index.html"] => "f/index.html -> f/index.php"
  "f/ -> gone\nf/index.php -> a.html", [], ["f/index.php"] => "f/index.php is listed twice"
  "f/ -> f/index.php", [], ["f/index.php"]                 => "f/index.php would lead back to itself"
  "f/ -> f/index.php", [], ["f/index.htm"]                 => "f/index.htm -> f/index.php"
  "a.html -> f/\nf/index.php -> gone", [], []              => "a.html -> f/index.php, f/index.php -> gone"
  "a.html -> f/index.php\nf/ -> gone", [], []              => "a.html -> f/index.php, f/index.php -> gone"
}
