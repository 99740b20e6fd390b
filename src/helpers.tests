// Helpers that open a play with no screen and no file. In a play's text, | also ends a line.
import ./editor { Editor }
import ./play { Play }
import ./play_file
import ./report
import ./script { Cue, Line }
import ./shop { Shop }

pub fn parsed(text: Str) -> Play {
  play_file.parse(text.replace("|", "\n")) catch e { panic("{e}") }
}

pub fn opened(text: Str) -> Editor { Editor(parsed(text)) }

// Returns the text of each notice in the news.
pub fn notices(editor: Editor) -> List<Text> { editor.news.value.map(notice => notice.text) }

// Returns the actor of each role, in the script's order.
pub fn cast_list(editor: Editor) -> Text {
  plan = editor.plan.value
  List.filled_by(plan.roles.size, role => plan.actor_name(role) else "-").join(" ")
}

pub fn exported(editor: Editor) -> Text { report.text(editor.play.value, editor.plan.value) }

// Returns each of the shop's times, as the file would have it.
pub fn times(editor: Editor) -> List<Text> {
  editor.play.shop.timings().map(timing => timing.written())
}

// Returns a shop with these times, each written as in "A > B: 10".
pub fn shop_of(written: [Str]) -> Shop {
  var timed = Shop()
  for line in written {
    timings = shop.parse_timings(line) catch e { panic("{e}") }
    for timing in timings { timed.set(timing) }
  }

  timed
}

pub fn cues_of(lines: [Str]) -> List<Cue> { script.read(lines.map(line => Line.parse(line))) }
