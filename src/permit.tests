const ours: ETag = `"1"`
const theirs: ETag = `"2"`
const ours_on_record = Published { hash: "", etag: ours }

test "a new file, or one that's as it was published, needs no approval" {
  expect grant("a.html", none, none, []) == Permit { path: "a.html", expected: none }
  expect grant("a.html", ours, ours_on_record, []) == Permit { path: "a.html", expected: ours }
}

test "a file that the client edited, made or deleted needs approval" {
  without_etag = Published { hash: "", etag: none }
  changes: List<(ETag?, Published?)> = [
    (theirs, ours_on_record),
    (theirs, without_etag),
    (theirs, none),
    (none, ours_on_record),
    (none, without_etag),
  ]
  for (on_host, published) in changes {
    expect grant("a.html", on_host, published, []) is none
    expect grant("a.html", on_host, published, [approval_for("a.html", on_host)])
      == Permit { path: "a.html", expected: on_host }
  }
}

test "an approval covers one version of one file" {
  approvals = [approval_for("a.html", theirs)]
  expect grant("a.html", ETag(`"3"`), ours_on_record, approvals) is none
  expect grant("a.html", none, ours_on_record, approvals) is none
  expect grant("b.html", theirs, ours_on_record, approvals) is none
}

test "an approval's spelling stays the same, since people keep them between runs" {
  expect "{approval_for("a.html", theirs)}" == "a.html@cc11310c456c"
  expect "{approval_for("a.html", none)}" == "a.html@deleted"
}

test "an approval reads back as it's printed" {
  approval = approval_for("logo@2x.png", theirs)
  expect Approval.read("{approval}") == approval
  expect Approval.read("logo.png") is none
}
