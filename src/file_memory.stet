// What the program remembers of the play's file. This alone says whether work is unsaved.
import ./merging
import ./play { Play }
import ./play_file
import ./shop { Shop }

pub type FileMemory {
  // The play as it was opened or last saved, with the times that have been taken in since. Someone
  // else's changes to the file are measured from this.
  pub readonly known: Frozen<Play>,
  latest: Finding,
  // The play had no file when it was opened, and hasn't been saved since.
  is_new: Bool = false,
}

// What the file held when it was last read or written. If that differed from the known play only in
// its times and its layout, the known play stands for it.
type Finding =
  // It was missing, or couldn't be read as a play.
  | no_play
  // It had this play, and no time that hadn't been taken in.
  | whole(Frozen<Play>)
  // It had this play, and its new times weren't taken in. So hers are held to `saved_times`: the
  // known ones, with each change that both she and the file had made.
  | glimpsed(Frozen<Play>, saved_times: Frozen<Shop>)

// `found` is none if there's no file yet.
pub fn FileMemory.new(take found: Play?) -> FileMemory {
  if found is some(opened) { return holding(Frozen.of(opened)) }
  FileMemory { known: Frozen.of(Play()), latest: :no_play, is_new: true }
}

// The casting counts as work, even if it's only what opening the play has proposed. Otherwise a
// plan that she has exported could be replaced by another the next time, with no move to tell of
// it.
pub fn FileMemory.has_all_of(self, mine: Frozen<Play>) -> Bool {
  @is_new_and_empty(mine.value) or match @latest {
    :no_play => false
    :whole(in_file) => mine == in_file
    :glimpsed(in_file, saved_times) =>
      mine.shop == saved_times.value and mine.equals_but_for_times(in_file.value)
  }
}

// There's no work to lose, whatever has become of the file.
pub fn FileMemory.is_new_and_empty(self, mine: Play) -> Bool { @is_new and mine == Play() }

pub fn FileMemory.note_saved(edit self, written: Frozen<Play>) { self = holding(written) }

pub fn FileMemory.note_no_play(edit self) { @latest = :no_play }

// The file's times have been taken in. Returns whether anything else in it had changed.
pub fn FileMemory.note_taken_in(edit self, found: Play) -> Bool {
  claim identical(@known.shop, found.shop)

  is_changed = play_file.differ_beyond_times(found, @known.value)
  @known.edit_value(known => known.shop = found.shop)
  @latest = :whole(if is_changed { Frozen.of(found) } else { @known })
  is_changed
}

// The file has been read, and nothing has been taken in.
pub fn FileMemory.note_glimpse(edit self, found: Play, my_times: Shop) {
  alike = merging.revisions(@known.shop, found.shop)
    .filter(each => each.now == my_times.listed(each.from, each.to))
  var saved_times = copy @known.shop
  merging.revise(edit saved_times, alike)

  is_changed = play_file.differ_beyond_times(found, @known.value)
  @latest = :glimpsed(if is_changed { Frozen.of(found) } else { @known }, Frozen.of(saved_times))
}

fn holding(held: Frozen<Play>) -> FileMemory { FileMemory { known: held, latest: :whole(held) } }
