// The questions that are answered by typing, and what each answer does.
import unicode
import ./app { App }
import ./play_file
import ./shop { Timing }

pub type Question =
  | edit_line(Size)
  | new_lines(Size)
  | search
  | pace
  | new_actor
  | rename(role: Text)
  | timing(replacing: Timing?)

pub table title(question: Question) -> Text {
  :edit_line(_) => "Edit the line"
  :new_lines(_) => "Add a line"
  :search       => "Find"
  :pace         => "Words a minute"
  :new_actor    => "Add an actor"
  :rename(role) => "Rename {role}"
  :timing(_)    => "Time for a change"
}

pub table hint(question: Question) -> Str {
  :edit_line(_) or :new_lines(_) => "NAME: words   [Enter A, B as OUTFIT]   [Exit A]   [Pause 1:30]   # Scene"
  :search                        => "Afterwards, n finds the next."
  :pace                          => "A faster pace leaves less time for changes, so it's the safer guess."
  :new_actor                     => "Type the actor's name."
  :rename(_)                     => "Type the new name, in any case. The role's own outfit takes it too."
  :timing(_)                     => "FROM > TO: 1:30, with <> for both ways and * for any outfit."
}

// If the answer is refused, the question stays open and says why.
pub fn submit(edit state: App, question: Question) {
  answer = copy state.draft
  carry_out(edit state, question, answer) catch e {
    state.complaint = "{e}"
    return
  }

  state.dialog = none
}

fn carry_out(edit state: App, question: Question, answer: Str) {
  match question {
    :edit_line(at) => state.editor.apply("Edited line {at + 1}", (edit edited) => {
      is_struck = edited.lines[at].is_struck
      edited.replace_lines(at, at + 1, [answer])
      if is_struck {
        for line in at..=at + answer.count("\n") { edited.set_struck(line, true) }
      }
    })
    :new_lines(at) => {
      state.editor.apply("Added at line {at + 1}", (edit edited) => edited.replace_lines(at, at, [
        answer,
      ]))
      state.cursor = at + answer.count("\n")
    }
    :search => {
      state.query = answer
      find_next(edit state)
    }
    :pace => state.editor.apply("Set the pace to {answer.trim()}", (edit edited) => {
      edited.pace = play_file.parse_pace(answer)
    })
    :timing(replacing) => state.editor.apply("Timed {answer.trim()}", (edit edited) => {
      if replacing is some(earlier) { edited.shop.remove(earlier.from, earlier.to) }
      for timing in shop.parse_timings(answer) { edited.shop.set(timing) }
    })
    :new_actor =>
      state.editor.apply("Added {answer.trim()}", (edit edited) => edited.add_actor(answer))
    :rename(role) => state.editor.rename(role, answer)
  }
}

// Goes to the next line that has the query, in any case, starting again from the top.
pub fn find_next(edit state: App) {
  if state.query.is_empty() { return }
  wanted = unicode.fold_full(state.query)
  count = state.editor.play.lines.size
  for step in 1..=count {
    at = (state.cursor + step) % count
    if unicode.fold_full(state.editor.play.lines[at].text).contains(wanted) {
      state.cursor = at
      return
    }
  }

  state.message = "No line has \"{state.query}\"."
}
