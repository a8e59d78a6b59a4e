import ./samples { home, situation_of }

fn parsed(text: Str) -> List<(Text, Fate)> {
  parse(text, home(), situation_of([("index.html", "")]).built).into_list()
}

test "addresses are written as links are" {
  expect parsed("# Spring\r\n\r\n/our%20team.html -> /team/\r\nold news->news\r\nsale.html -> gone")
    == [
      ("our team.html", :moved_to("team/index.html")),
      ("old news/index.html", :moved_to("news/index.html")),
      ("sale.html", :gone),
    ]
}

fn mistake_in(text: Str) -> Text {
  _ = parsed(text) catch :bad_input(message) { return message.cut_text(": ").1 else "" }
  "none"
}

test mistake_in {
  "a.html b.html"                      => "expected OLD -> NEW, or OLD -> gone"
  "a.html ->"                          => `"" isn't the address of a whole HTML page`
  "a.pdf -> b.html"                    => `"a.pdf" isn't the address of a whole HTML page`
  "a.html?id=1 -> b.html"              => `"a.html?id=1" isn't the address of a whole HTML page`
  "a.html -> https://other.example/"   => "https://other.example/ isn't on this site"
  "/ -> b.html"                        => "index.html is still in the build"
  "a.html -> b.html\n/a.html -> gone"  => "a.html is listed twice"
  "a.html -> a.html"                   => "a.html would lead back to itself"
  "a.html -> b.html\nb.html -> a.html" => "b.html would lead back to itself"
}
