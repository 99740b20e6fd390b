import ./helpers { shop_of }

test "each ordered pair is revised by itself, and * is an outfit like any other" {
  known = shop_of(["* > *: 10", "A <> B: 20", "A > *: 30"])
  found = shop_of(["A > *: 30", "B > A: 20", "A > B: 25", "C <> D: 5"])
  expect revisions(known, found) == [
    Revision { from: "A", to: "B", was: 20, now: 25 },
    Revision { from: "C", to: "D", was: none, now: 5 },
    Revision { from: "D", to: "C", was: none, now: 5 },
    Revision { from: "*", to: "*", was: 10, now: none },
  ]

  var mine = shop_of(["* > *: 11", "A <> B: 21"])
  revise(edit mine, revisions(known, found))
  expect mine == shop_of(["A > B: 25", "B > A: 21", "C <> D: 5"])
}

test "the same times need no revision, however they're written" {
  expect revisions(shop_of(["A <> B: 60"]), shop_of(["b > a: 1:00", "A > B: 60s"])).is_empty()
}
