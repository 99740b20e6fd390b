// What the screen is showing. It knows nothing of the play's file.
import ./editor { Editor }
import ./limits { Limit }
import ./play { Play }
import ./prompts { Question }

pub data Save { overwrites: Bool = false, then_quits: Bool = false }

// Work on files, which the view asks for and doesn't do itself.
pub type Request = save(Save) | export | quit

// Limits to choose one from, each with its label. The one that's chosen is added, or else removed.
pub data Menu { title: Text, choices: List<(Text, Limit)>, removes: Bool = false }

pub type Dialog =
  | help
  | unsaved
  | overwrite(Save)
  | prompt(Question)
  | pin(role: Size)
  | limit(Menu)

pub table Tab | title: Str {
  script      | "Script"
  roles       | "Roles"
  actors      | "Actors"
  changes     | "Changes"
  shop        | "Shop"
  problems    | "Problems"
}

pub type App {
  pub editor: Editor,
  // The line of the script that's selected.
  pub cursor: Size = 0,
  pub tab: Tab = :script,
  // What's selected in the other lists.
  pub role_row: Size = 0,
  pub actor_row: Size = 0,
  pub change_row: Size = 0,
  pub shop_row: Size = 0,
  pub problem_row: Size = 0,
  pub choice_row: Size = 0,
  // A remark on the last key, which the next key clears.
  pub message: Text = "",
  pub dialog: Dialog? = none,
  // The answer that's being typed, and why it was refused.
  pub draft: Text = "",
  pub complaint: Text = "",
  pub query: Text = "",
  pub request: Request? = none,
  pub is_finished: Bool = false,
}

pub fn App.new(opened: Play) -> App { App { editor: Editor(opened) } }

pub fn App.ask(edit self, request: Request) { (@request, @dialog) = (request, none) }

pub fn App.prompt(edit self, question: Question, draft: Str = "") {
  (@dialog, @draft, @complaint) = (:prompt(question), draft, "")
}

pub fn App.choose_actor(edit self, role: Size) {
  if @editor.plan.actors.is_empty() {
    @message = "There are no actors yet."
  } else {
    (@dialog, @choice_row) = (:pin(role), @editor.plan.cast[role] else 0)
  }
}

pub fn App.choose_limit(edit self, menu: Menu) {
  if menu.choices.is_empty() {
    @message = "{menu.title}: there's nothing to choose from."
  } else {
    (@dialog, @choice_row) = (:limit(menu), 0)
  }
}

// Makes an edit, or says why it's refused.
pub fn App.attempt(
  edit self,
  action: Str,
  change: fn(edit Play) fails play.Refusal | play.OnlyChoice,
) {
  @editor.apply(action, change) catch e { @message = "Not done: {e}." }
}

// Returns the selected line, unless the script is empty.
pub fn App.line(self) -> Size? {
  if @cursor < @editor.play.lines.size { @cursor } else { none }
}

pub fn App.undo(edit self) {
  if not @editor.undo() { @message = "There's nothing to undo." }
}

pub fn App.redo(edit self) {
  if not @editor.redo() { @message = "There's nothing to redo." }
}

pub fn App.go_to(edit self, line: Size) { (@tab, @cursor) = (:script, line) }

pub fn App.next_scene(edit self) {
  line = @line() else return
  if @editor.plan.cues[line + 1..].find_where(cue => cue.meaning is :heading(_)) is some(skipped) {
    @cursor = line + 1 + skipped
  }
}

pub fn App.previous_scene(edit self) {
  line = @line() else return
  @cursor = @editor.plan.cues[..line].find_last_where(cue => cue.meaning is :heading(_)) else 0
}
