// The sample play is the spec's own case: seven actors and nineteen parts.
import ./editor { Editor }
import ./helpers { exported, opened }
import ./play { Play }
import ./play_file
import ./screens { Desk, down, dream }
import ./shop { Shop, Timing }
import ./wording

test "seven actors can play the sample's nineteen parts" {
  editor = opened(dream)
  expect editor.plan.roles.size == 19 and editor.plan.actors.size == 7
  expect editor.plan.uncast.is_empty() and editor.plan.conflicts().is_empty()
  expect wording.doubts(editor.plan.value).is_empty()
}

test "cutting Bottom's dream leaves Oberon too little time to become Theseus" {
  var editor = opened(dream)
  speech = editor.play.lines.find_where(line => line.text.contains("most rare vision"))
    else panic("it's there")
  editor.toggle_strike(speech, :speech)
  expect editor.news.value.any(
    notice => notice.text.starts_with("Bram: OBERON → THESEUS: 0:40 short")
  )
  expect editor.plan.conflicts().size == 1
}

test "the foot has three notices of cutting Bottom's dream, and Problems has all eighteen" {
  var desk = Desk(dream)
  rows = desk.press("/my cue\rs").lines().map(row => Text(row.trim()))
  notices = desk.notices()
  at = rows.find("Struck lines 164-172 (15 more under Problems)") else panic("it's at the foot")
  expect notices.size == 18 and rows[at + 1..at + 5] == notices[..3] + ["Uncast: none"]

  problems = desk.read_down("6", notices.size)
  expect notices.all(notice => problems.contains("Last edit: {notice}"))
}

// Returns the play as it's cast, with a time for just the changes that the export lists.
fn with_only_real_times(editor: Editor) -> Play {
  var timed = copy editor.play.value
  timed.shop = Shop()
  for change in editor.plan.changes {
    :in_time(_, needed) = change.fit else panic("the sample has no conflict")
    (from, to) = (change.from.appearance.outfit, change.to.appearance.outfit)
    timed.shop.set(Timing { from, to, seconds: u32(needed) })
  }

  timed
}

test "the casting stands when the shop times only the changes that are made" {
  first = opened(dream)
  reopened = opened(play_file.format(with_only_real_times(first)))
  expect reopened.plan.cast == first.plan.cast and reopened.news.value.is_empty()
  expect reopened.plan.uncast.is_empty() and reopened.plan.conflicts().is_empty()
}

test "a full casting is found afresh when the shop times only the changes that are made" {
  var timed = with_only_real_times(opened(dream))
  timed.keep_proposals(Set())
  expect Editor(timed).plan.uncast.is_empty()
}

const sample_limits = """
  @shortlist BOTTOM: Dev
  @shortlist BOTTOM: Finn
  @shortlist HELENA: Cleo
  @shortlist HELENA: Esme
  @shortlist HERMIA: Cleo
  @shortlist HERMIA: Esme
  @shortlist TITANIA: Ada
  @shortlist TITANIA: Gita
  @shortlist PUCK: Gita
  @double HIPPOLYTA, TITANIA
  @apart EGEUS, PUCK

  """

test "limits move nine of the sample's roles, and then a cut leaves Hippolyta out" {
  saved = opened(dream).play.value
  for (actor, roles) in [
    ("Ada", "HIPPOLYTA QUINCE TITANIA"),
    ("Cleo", "PHILOSTRATE HELENA BOTTOM"),
    ("Dev", "EGEUS STARVELING PUCK"),
    ("Esme", "LYSANDER SNOUT"),
    ("Finn", "HERMIA SNUG FAIRY"),
    ("Gita", "DEMETRIUS FLUTE COBWEB"),
  ] {
    expect roles.words().all(role => saved.actor_of(role) == actor)
  }

  var editor = opened(sample_limits + play_file.format(saved))
  cast = editor.play.value
  expect editor.plan.uncast.is_empty() and wording.doubts(editor.plan.value).is_empty()
  expect editor.news.value.map(notice => notice.tone) == List.filled(9, :moved)
  expect cast.actor_of("BOTTOM") is some("Dev" | "Finn") and cast.actor_of("PUCK") == "Gita"
  expect ["HELENA", "HERMIA"].all(role => cast.actor_of(role) is some("Cleo" | "Esme"))
  expect cast.actor_of("TITANIA") == "Ada" and cast.actor_of("HIPPOLYTA") == "Ada"
  expect cast.actor_of("EGEUS") != "Gita"

  speech =
    cast.lines.find_where(line => line.text.contains("When my cue comes")) else panic("it's there")
  editor.toggle_strike(speech, :speech)
  for change in ["Ada: TITANIA → HIPPOLYTA", "Bram: OBERON → THESEUS"] {
    expect editor.news.value.any(notice => notice.text.starts_with("{change}: 0:40 short"))
  }

  expect wording.role_names(editor.plan.value, editor.plan.uncast) == "HIPPOLYTA"
  expect wording.doubts(editor.plan.value).is_empty()
}

test "with CR for each LF, the sample has the same cast and plan, and is saved with LF" {
  usual = opened(dream)
  editor = opened(dream.replace("\n", "\r"))
  expect editor.plan.roles.size == 19 and editor.plan.actors.size == 7
  expect exported(editor) == exported(usual)

  saved = play_file.format(editor.play.value)
  expect saved == play_file.format(usual.play.value) and not saved.has('\r')
}

fn Desk.rename(edit self, role: Str, written: Str) -> Text {
  row = @state.editor.plan.roles.find_where(each => each.name == role) else panic("it's there")
  @press("2\x1b[H{down.repeat(row)}r{written}\r")
}

test "Egeus becomes Egea, and Philostrate the Master of Revels, with the same actors" {
  var desk = Desk(dream)
  before = desk.casting()
  _ = desk.rename("EGEUS", "Egea")
  expect desk.rename("PHILOSTRATE", "Master of Revels").contains("runs 9:56")
  play = desk.state.editor.play
  expect play.actor_of("EGEA") == "Dev" and play.actor_of("MASTER OF REVELS") == "Cleo"
  expect desk.casting() == before
  expect play.lines.any(line => line.text == "THESEUS: Go, Philostrate,")
}

test "whichever role is renamed, each change needs the time that it did" {
  var desk = Desk(dream)
  before = desk.state.editor.plan
  expect desk.rename(before.roles[each(0..19)].name, "Nick").contains("Renamed")
  after = desk.state.editor.plan
  expect after.cast == before.cast and wording.doubts(after.value).is_empty()
  expect after.changes.map(change => change.fit) == before.changes.map(change => change.fit)
}

test "Snout can't be called Wall, which would do away with his change" {
  expect Desk(dream).rename("SNOUT", "Wall").contains("another outfit has that name")
}
