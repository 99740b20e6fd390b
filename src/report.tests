import ./helpers { exported, opened }
import ./play_file
import ./rehearsal { any_production }

const troubled = """
  @title Trouble
  @pace 60
  @actor Ann
  @change * > *: 5
  @change KNIG > *: 1:00
  @pin KING: Ann
  @pin GHOST: Ann
  @pin JESTER: Ann

  # Night
  [Enter KING and PAGE]
  KING: Good night.
  [Exeunt]
  [Pause 2]
  [Enter GHOST as SHEET]
  ~[Enter OWL]
  [Exit GHOST and OWL]
  [Pause 1:00]
  # Day
  [Enter COOK]
  [Exit COOK]
  [Pause 6]
  [Enter KING]
  """

test "the export has the casting, the uncast roles, the conflicts and the changes" {
  source = play_file.parse(troubled)
  expect text(source, Plan(source)) == """
    Trouble
    Runs about 1:10, at 60 words a minute.

    CASTING PLAN (* is pinned)
      Ann  KING*, GHOST*, COOK

    UNCAST ROLES
      PAGE
        Ann: PAGE and KING: onstage together at line 2

    CONFLICTS AMONG THE PINS
      Ann: KING → GHOST as SHEET: 0:03 short (off 0:02, needs 0:05) at line 4

    QUICK CHANGES (under 0:30 to spare)
        At  Scene  Line  Actor  Change                  Off  Needs
      0:02  Night     4  Ann    KING → GHOST as SHEET  0:02   0:05  0:03 short
      1:04  Day      12  Ann    COOK → KING            0:06   0:05  0:01 to spare

    OTHER CHANGES
        At  Scene  Line  Actor  Change                  Off  Needs
      0:04  Night     8  Ann    GHOST as SHEET → COOK  1:00   0:05  0:55 to spare

    ROLES THAT ARE CUT
      OWL

    TO CHECK
      Line 8: OWL exits, but isn't onstage
      JESTER is pinned, but isn't in the script
      The shop has a time for KNIG, which nobody in the script wears

    """
}

test "the export says that no role is uncast, and doesn't just leave the list out" {
  expect text(Play(), Plan(Play())).contains("UNCAST ROLES\n  None.\n")
}

test "no control character in the play's file gets into the export" {
  source = play_file.parse(troubled.replace(each("Trouble", "Ann", "Night", "SHEET"), "A\x1bc"))
  expect not text(source, Plan(source)).contains("\x1b")
}

test "a role is uncast for want of actors, or of time for its own change" {
  source = play_file.parse("[Enter A, B]\n[Exit B]\n[Enter B as X]")
  expect uncast_rows(Plan(source)) == [
    "A",
    "  There are no actors in the company.",
    "B",
    "  Its own change, B → B as X: not timed by the shop at line 2",
  ]
}

test "the export says so if the search couldn't rule out a casting with fewer moves" {
  // Most actors had three roles, and now the shop has timed no change at all.
  var written = ""
  for actor in 0..7 { written.add("@actor Actor {actor}\n") }
  for role in 0..19 { written.add("@cast R{role}: Actor {role / 3}\n") }
  for role in 0..19 {
    written.add("[Enter R{role}]\nR{role}:{" la".repeat(role)}\n[Exit]\n")
  }

  source = play_file.parse(written)
  expect text(source, Plan(source)).contains("cut short, so a casting with fewer moves may exist")
}

fn rows_under(export: Str, title: Str) -> List<Text> {
  part =
    export.split_text("\n\n").first_where(each => each.starts_with(title)) else panic("no {title}")
  part.lines()[1..].filter(row => row != "  None.").map(row => Text(row[2..]))
}

test "the export has each role in its place, and each change and conflict once" (seed: u64) {
  source = play_file.parse(any_production(seed).written())
  plan = Plan(source)
  export = text(source, plan)
  for role, each in plan.roles {
    players = rows_under(export, "CASTING PLAN").filter(row => row.contains(each.name))
    is_played = not each.appearances.is_empty()
    expect players.map(row => Text(row[..7]))
      == if is_played and plan.cast[role] is some(actor) { ["Actor {actor}"] } else { [] }
    expect players.all(
      row => row.contains("{each.name}*") == (source.pin_of(each.name) is not none)
    )
    expect rows_under(export, "UNCAST ROLES").has(each.name)
      == (is_played and plan.cast[role] is none)
    expect rows_under(export, "ROLES THAT ARE CUT").has(each.name) == not is_played
  }

  expect rows_under(export, "CONFLICTS")
    == plan.conflicts().map(change => wording.actors_sentence(plan, change))
  dressed = plan.changes.filter(change => change.fit is not :together)
  for (title, is_easy) in [("QUICK CHANGES", false), ("OTHER CHANGES", true)] {
    listed = dressed.filter(
      change => is_easy == (change.fit is :in_time(offstage, needed) and offstage >= needed + 30)
    )
    rows = rows_under(export, title).filter(row => not row.contains("Needs"))
    expect rows.size == listed.size
    for at, change in listed {
      expect rows[at].contains(
        " {change.from.appearance.exits + 1}  {wording.actor_of(plan, change)}  {wording.from_and_to(plan, change)} "
      )
      expect rows[at].ends_with(wording.verdict(change))
    }
  }
}

test "the limits come after the casting plan, and a name that isn't in the script is to check" {
  source = play_file.parse(
    troubled
      + "\n@shortlist COOK: Ann\n@apart KING, PAGE\n@actor Ben\n@shortlist COOK: Ben\n@double OWL, BAT"
  )
  export = text(source, Plan(source))
  expect export.split_text("\n\n").get(2) == """
    LIMITS
      Shortlist for COOK: Ann, Ben
      Kept apart: KING and PAGE
      Doubled: BAT and OWL
    """
  expect rows_under(export, "TO CHECK").filter(row => row.contains("limit"))
    == ["BAT has a limit, but isn't in the script"]
}

const disguised = """
  @pace 60
  @actor Ann
  @change * > *: 0:05

  [Enter KING as BEGGAR]
  [Exit KING]
  [Pause 0:10]
  [Enter KING]
  KING: (He sits down) Good night.
  [Exit]
  [Pause 0:10]
  [Enter MAID]
  """

test "round brackets are timed as speech, and cutting a disguise changes what's worn later" {
  var editor = opened(disguised)
  is_cut = each(false, true)
  if is_cut {
    for line in 0..2 { editor.toggle_strike(line, :line) }
  }

  export = exported(editor)
  rows = rows_under(export, "QUICK CHANGES").map(row => row.words().list().join(" "))
  worn = if is_cut { "KING" } else { "KING as BEGGAR" }
  expect rows[1..] == ["0:15 6 Ann {worn} → MAID 0:10 0:05 0:05 to spare"]
  expect rows_under(export, "OTHER CHANGES").is_empty()
    and rows_under(export, "TO CHECK").is_empty()
}
