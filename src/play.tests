fn company() -> Play {
  var play = Play()
  for name in ["Ann", "Ben"] {
    play.add_actor(name) catch e { panic("{e}") }
  }

  play
}

test "an actor's name is tidied, and is in the company only once" {
  var play = company()
  play.add_actor("  Cleo   Díaz ")
  expect play.actors == ["Ann", "Ben", "Cleo Díaz"] and play.find_actor("ann") == "Ann"
  expect play.add_actor("ANN") fails :actor_exists
  expect play.add_actor(each(" ", "A: B")) fails :bad_actor_name
}

test "an actor who has a pin can't leave until it's taken out" {
  var play = company()
  play.pin("PUCK", "Ann")
  expect play.remove_actor("Ann") fails :actor_has_pins
  play.unpin("PUCK")
  play.remove_actor("Ann")
  expect play.actors == ["Ben"] and play.choices.is_empty()
  expect play.pin("PUCK", "Ann") fails :no_such_actor
}

test "proposals come and go, and pins stay" {
  var play = company()
  play.pin("PUCK", "Ann")
  play.propose("PUCK", 1)
  play.propose("SNUG", 1)
  expect play.pin_of("PUCK") == "Ann" and play.choices["SNUG"].actor == "Ben"
  play.keep_proposals(Set())
  expect play.choices.keys() == ["PUCK"]
}

test "lines are replaced and struck, but can't pass for settings" {
  var play = Play()
  play.replace_lines(0, 0, ["A: one", "two"])
  play.replace_lines(1, 2, ["~2{each("\n", "\r\n", "\r")}three"])
  play.set_struck(0, true)
  expect play.replace_lines(0, 1, [each("@pace 1", "~ @pace 1")]) fails :looks_like_setting
  expect play.lines.map(line => line.written()) == ["~A: one", "~2", "three"]
}

test "an actor who leaves comes off each shortlist, unless she's the only one on any" {
  var play = company()
  for role in ["PUCK", "SNUG", "MOTH"] { play.add_limit(:shortlist(role, "Ann")) }
  play.add_limit(:shortlist("SNUG", "Ben"))
  expect play.remove_actor("Ann") fails OnlyChoice { roles: ["PUCK", "MOTH"] }
  play.remove_actor("Ben")
  expect play.actors == ["Ann"] and limits.shortlist_of(play.limits, "SNUG") == ["Ann"]
  expect play.add_limit(:shortlist("SNUG", "Ben")) fails :no_such_actor
}

test "a pair is the same limit either way round" {
  var play = company()
  play.add_limit(:apart("SNUG", "PUCK"))
  play.add_limit(:apart("PUCK", "SNUG"))
  play.add_limit(:double("SNUG", "PUCK"))
  play.remove_limit(:double("SNUG", "PUCK"))
  expect play.limits.keys() == [:apart("PUCK", "SNUG")]
}
