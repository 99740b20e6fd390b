// The sample play is the spec's own case: seven actors and nineteen parts.
import ./editor { Editor }
import ./play_file
import ./wording

const dream: Str = embed "../plays/dream.play"

test "seven actors can play the sample's nineteen parts" {
  editor = Editor(play_file.parse(dream))
  expect editor.plan.roles.size == 19 and editor.plan.actors.size == 7
  expect editor.plan.uncast.is_empty() and editor.plan.conflicts().is_empty()
  expect wording.doubts(editor.plan.value).is_empty()
}

test "cutting Bottom's dream leaves Oberon too little time to become Theseus" {
  var editor = Editor(play_file.parse(dream))
  speech = editor.play.lines.find_where(line => line.text.contains("most rare vision"))
    else panic("it's there")
  editor.toggle_strike(speech, :speech)
  expect editor.news.value.any(
    notice => notice.text.starts_with("Bram: OBERON → THESEUS: 0:40 short")
  )
  expect editor.plan.conflicts().size == 1
}
