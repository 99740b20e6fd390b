// The page that ? shows.

pub const text = """
  Anywhere
    1 to 6, ← →  choose a screen       ↑ ↓ PgUp PgDn Home End  move
    u  undo    U  redo    w  save    e  export    q  quit
  In the script
    x  strike or restore a line    s  a speech    X  a scene
    Enter  edit    o  add below    O  add above    d  delete
    [ ]  last or next scene    /  find    n  find next    P  pace
    The margin has ~ if struck, ┃ in a quick change, ! in a conflict.
  In the roles, where + marks one that has limits
    s  shortlist an actor    a  keep apart from a role    b  double with one
    x  remove a limit        Enter  pin    d  unpin       r  rename
  Writing the script
    # Scene 1                     NAME: a speech, on this line and the next
    [Enter A, B as OUTFIT]        [Enter A; any description]
    [Exit]   [Exit A]   [Exeunt]  [Exeunt all but A]
    [Pause 15:00; the interval]   [Anything else takes no time]
  """
