import ./helpers { shop_of }

test "a timing goes one way, unless it's written with <>" {
  shop = shop_of(["king > ghost: 1:30", "Nurse <> Friar: 45"])
  expect shop.time_for("KING", "GHOST") == 90 and shop.time_for("GHOST", "KING") is none
  expect shop.time_for("NURSE", "FRIAR") == 45 and shop.time_for("FRIAR", "NURSE") == 45
}

test "the most specific timing counts, and of two the longer" {
  shop = shop_of(["* > *: 30", "A > *: 10", "* > B: 20", "* > C: 5", "D > B: 1"])
  expect shop.time_for("X", "Y") == 30 and shop.time_for("D", "B") == 1
  expect shop.time_for("A", "Y") == 10 and shop.time_for("X", "B") == 20
  expect shop.time_for("A", "B") == 20 and shop.time_for("A", "C") == 10
  expect shop.time_for("A", "A") == 0
}

test "a timing can be replaced and removed" {
  var shop = shop_of(["A > B: 10", "A > C: 20", "A > B: 30"])
  expect shop.timings().map(timing => timing.written()) == ["A > B: 0:30", "A > C: 0:20"]
  for timing in shop.timings() { shop.remove(timing.from, timing.to) }
  expect shop == Shop()
}

test "a bad timing says what's wrong" {
  expect parse_timings(each("A B: 10", "A > B", " > B: 10", "A > B > C: 10")) fails :layout
  expect parse_timings("A > B: -1") fails :time
  expect parse_timings("A > a: 10") fails :same_outfit
}
