import ./helpers { cues_of }

fn clock_of(text: Str, pace: Pace) -> Clock { Clock(cues_of(text.lines()), pace) }

test "words take time at the pace, and a pause takes its own" {
  clock = clock_of("A: one two three\n[Thunder]\n[Pause 1:00]\nfour five", 30)
  expect clock.seconds_between(0, 2) == 6 and clock.seconds_between(2, 3) == 60
  expect clock.running_time() == 70
}

test "struck words and struck pauses take none" {
  expect clock_of("~A: one two three\n~[Pause 1:00]\nfour five", 30).running_time() == 4
}

test "a stretch is rounded down once, and not line by line" {
  clock = clock_of("A: one\ntwo\nthree\nfour\nfive", 150)
  expect clock.seconds_between(0, 5) == 2 and clock.seconds_between(1, 5) == 1
  expect clock.seconds_between(2, 3) == 0
}
