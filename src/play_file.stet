// A play as plain text. Lines that begin with @ are its settings, and the rest are the script.
import system
import ./clock { Pace }
import ./play { Play }
import ./script
import ./shop

pub data BadLine { number: Size, reason: Text }

pub BadLine is Shown {
  fn text(self) -> LogLine { "line {@number}: {system.unquoted_line(@reason)}" }
}

table BadSetting | message: LogLine {
  unknown        | "the settings are @title, @pace, @actor, @change, @shortlist, @apart, @double, @pin and @cast"
  pace           | "the pace is from 1 to 1,000 words a minute"
  layout         | "write ROLE: Actor"
  pair_layout    | "write ROLE, ROLE"
  pinned_twice   | "that role is pinned to another actor too"
  timed_twice    | "that change has a different time on an earlier line"
  set_twice      | "an earlier line sets that to something else"
}

BadSetting is Shown {
  fn text(self) -> LogLine { @message }
}

data Setting { number: Size, keyword: Str, value: Str }

// A setting that can't be read refuses the whole file, since carrying on without a pin or a shop's
// time would give a wrong plan. A script line that can't be read is only warned of, in the editor.
pub fn parse(text: Str) -> Play {
  var settings = List<Setting>(), lines = List<(Size, Str)>()
  plain = script.with_lf_endings(text.trim_prefix("\u{feff}"))
  for index, line in plain.lines() {
    if line.trim_start().strip_prefix("@") is some(rest) {
      (keyword, value) = rest.cut(' ')
      settings.push(Setting { number: index + 1, keyword, value: (value else "").trim() })
      if lines.all(((_, earlier)) => earlier.is_blank()) { lines.clear() }
    } else {
      lines.push((index + 1, line))
    }
  }

  // One blank line divides the settings from the script.
  if lines.first() is some((_, first)) and first.is_blank() { lines.remove(0) }

  var parsed = Play()
  for at, (number, line) in lines {
    parsed.replace_lines(at, at, [line]) catch e { fail BadLine { number, reason: "{e}" } }
  }

  // Actors go first, so that a pin or a shortlist may come before its actor.
  var applied = Set<Str>()
  for setting in settings.sorted_by(setting => setting.keyword != "actor") {
    is_repeat = not applied.add(setting.keyword)
    apply(edit parsed, setting, is_repeat) catch e {
      fail BadLine { number: setting.number, reason: "{e}" }
    }
  }

  parsed
}

fn apply(edit parsed: Play, setting: Setting, is_repeat: Bool) {
  match setting.keyword {
    "title" => {
      if is_repeat and parsed.title != setting.value { fail BadSetting.set_twice }
      parsed.title = setting.value
    }
    "pace" => {
      pace = parse_pace(setting.value)
      if is_repeat and parsed.pace != pace { fail BadSetting.set_twice }
      parsed.pace = pace
    }
    "actor" => parsed.add_actor(setting.value)
    "change" => for timing in shop.parse_timings(setting.value) {
      if parsed.shop.listed(timing.from, timing.to) is some(earlier) and earlier != timing.seconds {
        fail BadSetting.timed_twice
      }

      parsed.shop.set(timing)
    }
    "shortlist" => {
      (role, name) = role_and_actor(setting.value)
      actor = parsed.find_actor(name) else fail play.Refusal.no_such_actor
      parsed.add_limit(:shortlist(role, actor))
    }
    "apart" | "double" => {
      (role, other) = two_roles(setting.value)
      parsed.add_limit(
        if setting.keyword == "apart" { :apart(role, other) } else { :double(role, other) }
      )
    }
    "pin" => {
      (role, name) = role_and_actor(setting.value)
      actor = parsed.find_actor(name) else fail play.Refusal.no_such_actor
      if parsed.pin_of(role) is some(earlier) and earlier != actor { fail BadSetting.pinned_twice }
      parsed.pin(role, actor)
    }

    // This is only a proposal, so it lapses if its actor's line has been deleted.
    "cast" => {
      (role, name) = role_and_actor(setting.value)
      actor = parsed.find_actor(name)
      parsed.propose(role, parsed.actors.find_where(each => actor == each))
    }
    else => fail BadSetting.unknown
  }
}

pub fn parse_pace(text: Str) -> Pace {
  number = text.trim().to_int() else fail BadSetting.pace
  Pace.of(number) else fail BadSetting.pace
}

fn role_and_actor(value: Str) -> (Text, Text) {
  (role, some(actor)) = value.cut(':') else fail BadSetting.layout
  name = script.name_of(role) else fail BadSetting.layout
  (name, actor)
}

fn two_roles(value: Str) -> (Text, Text) {
  names = value.split(',').map(written => script.name_of(written))
  [some(role), some(other)] = names else fail BadSetting.pair_layout
  (role, other)
}

// The order and spacing of a file's settings don't count. That's all that decides the order of its
// actors, and it can leave blank lines at either end of its script.
pub fn differ_beyond_times(one: Play, other: Play) -> Bool {
  one.title != other.title
    or one.pace != other.pace
    or Set.of(one.actors) != Set.of(other.actors)
    or one.choices != other.choices
    or one.limits != other.limits
    or trimmed_script(one) != trimmed_script(other)
}

fn trimmed_script(source: Play) -> Text {
  source.lines.map(line => line.written()).join("\n").trim_chars("\n")
}

pub fn format(current: Play) -> Text {
  var text = ""
  if not current.title.is_empty() { text.add("@title {current.title}\n") }
  text.add("@pace {current.pace}\n")
  for actor in current.actors { text.add("@actor {actor}\n") }
  for timing in current.shop.timings() { text.add("@change {timing.written()}\n") }
  for limit in current.limits { text.add("{limit.written()}\n") }
  for role, choice in current.choices {
    text.add("{if choice.is_pinned { "@pin" } else { "@cast" }} {role}: {choice.actor}\n")
  }

  text.add("\n")
  for line in current.lines { text.add("{line.written()}\n") }
  text
}
