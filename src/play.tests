import ./helpers { parsed }

fn company() -> Play {
  var play = Play()
  for name in ["Ann", "Ben"] {
    play.add_actor(name) catch e { panic("{e}") }
  }

  play
}

test "an actor's name is tidied, and is in the company only once" {
  var play = company()
  play.add_actor("  Cleo   Díaz ")
  expect play.actors == ["Ann", "Ben", "Cleo Díaz"] and play.find_actor("ann") == "Ann"
  expect play.add_actor("ANN") fails :actor_exists
  expect play.add_actor(each(" ", "A: B")) fails :bad_actor_name
}

test "an actor who has a pin can't leave until it's taken out" {
  var play = company()
  play.pin("PUCK", "Ann")
  expect play.remove_actor("Ann") fails :actor_has_pins
  play.unpin("PUCK")
  play.remove_actor("Ann")
  expect play.actors == ["Ben"] and play.choices.is_empty()
  expect play.pin("PUCK", "Ann") fails :no_such_actor
}

test "proposals come and go, and pins stay" {
  var play = company()
  play.pin("PUCK", "Ann")
  play.propose("PUCK", 1)
  play.propose("SNUG", 1)
  expect play.pin_of("PUCK") == "Ann" and play.choices["SNUG"].actor == "Ben"
  play.keep_proposals(Set())
  expect play.choices.keys() == ["PUCK"]
}

test "lines are replaced and struck, but can't pass for settings" {
  var play = Play()
  play.replace_lines(0, 0, ["A: one", "two"])
  play.replace_lines(1, 2, ["~2{each("\n", "\r\n", "\r")}three"])
  play.set_struck(0, true)
  expect play.replace_lines(0, 1, [each("@pace 1", "~ @pace 1")]) fails :looks_like_setting
  expect play.lines.map(line => line.written()) == ["~A: one", "~2", "three"]
}

test "an actor who leaves comes off each shortlist, unless she's the only one on any" {
  var play = company()
  for role in ["PUCK", "SNUG", "MOTH"] { play.add_limit(:shortlist(role, "Ann")) }
  play.add_limit(:shortlist("SNUG", "Ben"))
  expect play.remove_actor("Ann") fails OnlyChoice { roles: ["PUCK", "MOTH"] }
  play.remove_actor("Ben")
  expect play.actors == ["Ann"] and limits.shortlist_of(play.limits, "SNUG") == ["Ann"]
  expect play.add_limit(:shortlist("SNUG", "Ben")) fails :no_such_actor
}

test "a pair is the same limit either way round" {
  var play = company()
  play.add_limit(:apart("SNUG", "PUCK"))
  play.add_limit(:apart("PUCK", "SNUG"))
  play.add_limit(:double("SNUG", "PUCK"))
  play.remove_limit(:double("SNUG", "PUCK"))
  expect play.limits.keys() == [:apart("PUCK", "SNUG")]
}

fn Play.with_name(self, role: Str, written: Str) -> Play {
  @renamed(@renaming_to(role, written) else return self)
}

test "a renamed role has its lines, its actor, its limits and its outfit's times" {
  text = "@actor Ann|@change # <> Z: 5|@change * > #: 9|@shortlist #: Ann|@apart #, M|@double M, #|"
    + "{each("@pin", "@cast")} #: Ann|@cast M: Ann|~[Enter #, M as #]|#: KING!|[Exit]"
  expect parsed(text.replace("#", "KING")).with_name("KING", "queen")
    == parsed(text.replace("#", "QUEEN"))
}

test "a role's present name is no renaming, and only a role in the script can be renamed" {
  play = parsed("@actor Ann|@pin OWL: Ann|[Enter all and KING]|[Exit BAT]")
  expect play.renaming_to("KING", " king") is none and play.renaming_to("ALL", "all") is none
  expect play.renaming_to(each("OWL", "BAT"), "LARK") fails :no_such_role
}

test "a role can't be given a name that another role, a pin or a limit has" {
  play =
    parsed("@actor Ann|@pin OWL: Ann|@apart BAT, CAT|@shortlist DOG: Ann|[Enter KING]|~FOOL: Hi.")
  expect play.renaming_to("KING", each("owl", "BAT", "CAT", "DOG", "Fool")) fails :role_exists
}

test "a name that would give the role someone else's exit is refused" {
  play = parsed("[Enter KING]|{each("[Exit DUKE]", "[Exeunt all but Duke]", "~[Exit DUKE]")}")
  expect play.with_name("KING", "DUKE") fails ClashingExit { line: 1 }
}

test "a role can't be given another outfit's name, whatever it wears" {
  text = each(
    "[Enter KING]|[Exit KING]|[Enter KING as ROBE]",
    "[Enter KING]|~[Enter FOOL as ROBE]",
    "~[Enter KING]|[Enter FOOL as ROBE]",
    "@change * > ROBE: 1|KING: Hi.",
    "@change KING > ROBE: 5|[Enter KING as ROBE, FOOL as KING]",
    "@change * > ROBE: 1|[Enter KING as CLOAK]",
  )
  expect parsed(text).renaming_to("KING", "robe") fails :outfit_exists
}
