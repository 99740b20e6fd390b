// What the screen is showing, apart from the play itself.
import ./editor { Editor }
import ./play { Play }

pub type App {
  pub editor: Editor,
  // The line of the script that's selected.
  pub cursor: Size = 0,
  // A remark on the last key, which the next key clears.
  pub message: Text = "",
}

pub fn App.new(take opened: Play) -> App { App { editor: Editor(opened) } }

// Returns the selected line, unless the script is empty.
pub fn App.line(self) -> Size? {
  if @cursor < @editor.play.lines.size { @cursor } else { none }
}

pub fn App.undo(edit self) {
  if not @editor.undo() { @message = "There's nothing to undo." }
}

pub fn App.redo(edit self) {
  if not @editor.redo() { @message = "There's nothing to redo." }
}

pub fn App.next_scene(edit self) {
  line = @line() else return
  if @editor.plan.cues[line + 1..].find_where(cue => cue.meaning is :heading(_)) is some(skipped) {
    @cursor = line + 1 + skipped
  }
}

pub fn App.previous_scene(edit self) {
  line = @line() else return
  @cursor = @editor.plan.cues[..line].find_last_where(cue => cue.meaning is :heading(_)) else 0
}
