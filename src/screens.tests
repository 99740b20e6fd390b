// The plays that several tests use, and a Desk, which runs the view with no terminal and no file.
import extra/term_ui as ui
import ./app { App }
import ./file_memory { FileMemory }
import ./helpers
import ./view

pub const dream: Str = embed "../plays/dream.play"

// Ann has four seconds for a change that takes three.
pub const doubled = """
  @title Night
  @pace 60
  @actor Ann
  @actor Ben
  @change * > *: 0:03
  @cast KING: Ann
  @cast GHOST: Ann
  @cast FOOL: Ben

  # One
  [Enter KING and FOOL]
  KING: Good night to you.
  [Exit]
  FOOL: Gone!
    What was that?
  [Enter GHOST]
  GHOST: Boo.
  [Exeunt]
  # Two
  [Enter FOOL]
  FOOL: Morning, all.
  """

// Ann is offstage for 0:33, or for 0:30 once the Fool's line is struck.
pub const night_watch = """
  @pace 60
  @actor Ann
  @actor Ben
  @change * > *: 0:10
  @change KING > GHOST: 0:20
  @pin KING: Ann
  @pin FOOL: Ben
  @cast GHOST: Ann

  [Enter KING and FOOL]
  KING: Good night.
  [Exit KING]
  FOOL: Who goes there?
  [Pause 0:30]
  [Enter GHOST]
  GHOST: Boo.
  [Exeunt]

  """

// Ann is 0:07 short for a change between two pins, and nobody is free to play PAGE.
pub const short_handed = """
  @pace 60
  @actor Ann
  @actor Ben
  @change KING > GHOST: 0:20
  @pin KING: Ann
  @pin GHOST: Ann

  [Enter KING, FOOL and PAGE]
  KING: Good night.
  [Exit KING]
  FOOL: Who goes there?
  [Exeunt]
  [Pause 0:10]
  [Enter GHOST]
  GHOST: Boo.
  [Exit]
  """

// KING and QUEEN are offstage for 0:26 before MAID and GHOST enter, and FOOL for 0:20.
pub const court = """
  @pace 60
  @actor Ann
  @actor Ben
  @actor Cy
  @change * > *: 0:20
  @change KING > GHOST: 0:25
  @cast KING: Ann
  @cast QUEEN: Cy
  @cast FOOL: Ben
  @cast MAID: Ben
  @cast GHOST: Ann

  [Enter KING, QUEEN and FOOL]
  KING: Good night to you both.
  QUEEN: Sleep well, my lord.
  [Exeunt KING and QUEEN]
  FOOL: Who goes there in the dark?
  [Exit FOOL]
  [Pause 0:20]
  [Enter MAID]
  [Enter GHOST]
  GHOST: Boo.
  MAID: Help, help!
  [Exeunt]

  """

// Nineteen parts come on one at a time, for seven actors. Each role's name has this many letters.
pub fn procession(name_size: Size, change_time: Str) -> Text {
  var text = "@change * > *: {change_time}\n"
  for actor in 0..7 { text.add("@actor Alexandra Okonkwo {actor}\n") }
  for role in 0..19 {
    text.add("[Enter {long_name(role, name_size)}]\n[Exeunt]\n[Pause 10]\n")
  }

  text
}

pub fn long_name(role: Size, name_size: Size) -> Text { "{role}R".pad_end(name_size, 'X') }

pub const down = "\x1b[B"

pub type Desk { pub state: App, pub session: ui.Session, memory: FileMemory }

pub fn Desk.new(text: Str, size: (Int, Int) = (80, 24)) -> Desk {
  opened = helpers.parsed(text)
  Desk { state: App(opened), session: ui.Session.new(size), memory: FileMemory(opened) }
}

pub fn Desk.is_saved(self) -> Bool { @memory.has_all_of(@state.editor.play) }

pub fn Desk.casting(self) -> Text { helpers.cast_list(@state.editor) }

pub fn Desk.notices(self) -> List<Text> { helpers.notices(@state.editor) }

pub fn Desk.exported(self) -> Text { helpers.exported(@state.editor) }

// Returns the script's lines, as the file would have them.
pub fn Desk.lines(self) -> List<Text> { @state.editor.play.lines.map(line => line.written()) }

// Types the keys, and returns the text on the screen.
pub fn Desk.press(edit self, keys: Str) -> Text {
  @session.send_keys(keys)
  frame = @session.render((edit provider) => with ui.View = edit provider {
    view.show(edit @state, @memory)
  })

  frame.text()
}

// Returns the words of each screen that she'd see, going down a list.
pub fn Desk.read_down(edit self, tab: Str, rows: Size) -> Text {
  var seen = @press(tab)
  for _ in 0..rows { seen.add(@press(down)) }
  seen.replace("┃", " ").words().list().join(" ")
}
