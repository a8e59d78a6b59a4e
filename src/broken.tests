import ./samples { redirect_to, situation_of }

test "broken links are found in the client's pages, in redirects and in files that aren't live" {
  situation = situation_of(
    built: [("held.html", "<img src=a.png><img src=b.png>"), ("b.png", "")],
    by_client: [
      ("news.html", "<a href=old.html><a href=nowhere/><script>load('maybe.js')</script>"),
      ("old.html", redirect_to("news.html")),
      ("older.html", redirect_to("old.html")),
    ],
  )
  expect find(situation.live_site(), situation) == [
    BrokenLink { file: "news.html", target: "nowhere/", fault: :missing_page },
    BrokenLink { file: "older.html", target: "old.html", fault: :bad_redirect },
    BrokenLink { file: "held.html", target: "a.png", fault: :missing_asset },
  ]
}
