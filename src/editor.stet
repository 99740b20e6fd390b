// The play that's open. Every change goes through `replan`, so the plan is never out of date.
import ./aliases { Aliases, Trail }
import ./clock { Clock }
import ./history { Direction, History, Version }
import ./merging
import ./news { Notice }
import ./plan { Plan }
import ./play { Play }
import ./reach { Reach, lines_within }
import ./renaming { Renaming }
import ./search { Found }
import ./shop { Shop }
import ./stage

// The screen copies this for each key, so all that's large is frozen. `news` is what the last edit
// did to the casting.
pub type Editor {
  pub readonly play: Frozen<Play>,
  pub readonly plan: Frozen<Plan>,
  pub readonly last_action: Text = "",
  pub readonly news: Frozen<List<Notice>>,
  history: History = History(),
  trail: Frozen<Trail>,
}
  // The plan is that of the play as it is now: its script, its pace, its shop, its company and its
  // limits.
  claim @plan.cues == @play.cues()
  claim @plan.backstage.clock == Clock(@plan.cues, @play.pace)
  claim identical(@plan.backstage.shop, @play.shop) and @plan.actors == @play.actors
  claim identical(@plan.limits, @play.limits) and @plan.has_pins_of(@play.value)

  // The casting that's saved is the one that's shown.
  claim @plan.is_recorded_in(@play.value)

spec fn Editor.tells_conflicts_since(self, before: Editor, renaming: Renaming?) -> Bool {
  news.tells_conflicts(before.play.value, before.plan.value, renaming, @plan.value, @news.value)
}

pub fn Editor.new(take opened: Play) -> Editor {
  claim play.has_same_work(old opened, result.play.value)
  claim result.plan.starts_from(old opened) and result.aliases().is_empty()
  claim news.tells_all_conflicts(result.plan.value, result.news.value)

  plan = Plan(opened)
  plan.record_in(edit opened)
  Editor {
    news: Frozen.of(news.on_opening(plan)),
    trail: Frozen.of(Trail(stage.outfits_named(plan.cues))),
    play: Frozen.of(opened),
    plan: Frozen.of(plan),
  }
}

// Makes one edit, which can be undone. If it fails, nothing changes.
pub fn Editor.apply<E>(edit self, action: Str, change: fn(edit Play) fails E) fails E {
  claim if fails { identical(self, old self) }
  claim identical(self, old self)
    or (@history.past.last() is some(kept)
      and identical(kept.play, old @play)
      and kept.renaming is none)

  claim identical(@trail, old @trail)
  claim identical(self, old self) or @tells_conflicts_since(old self, none)

  var edited = copy @play.value
  change(edit edited)
  if edited == @play.value { return }

  @history.keep(Version { play: @play, action, renaming: none })
  @replan(edited, action)
}

// Gives a role the name that was typed, as one edit. If that's refused, nothing changes.
pub fn Editor.rename(edit self, role: Str, written: Str) {
  claim if fails { identical(self, old self) }

  // It's one step to undo, and the play is the same but for a name.
  claim identical(self, old self)
    or (@history.past.size == (old @history).past.size + 1
      and @history.past.last() is some(kept)
      and identical(kept.play, old @play)
      and kept.renaming is some(made)
      and made.was == role
      and play.is_renamed((old @play).value, made, @play.value)
      and @tells_conflicts_since(old self, made))

  renaming = @play.renaming_to(role, written) else return
  (renamed, action) = (@play.renamed(renaming), "Renamed {role} to {renaming.now}")
  @history.keep(Version { play: @play, action, renaming })
  @replan_renamed(renamed, action, renaming)
}

fn Editor.replan(
  edit self,
  take edited: Play,
  action: Str,
  renaming: Renaming? = none,
  settled: Found? = none,
) {
  claim play.has_same_work(old edited, @play.value) and @plan.starts_from(old edited)
  claim @tells_conflicts_since(old self, renaming)
  claim identical(@trail, old @trail)

  plan = Plan(edited, settled)
  plan.record_in(edit edited)
  @news = Frozen.of(news.between(@play.value, @plan.value, renaming, plan))
  (@play, @plan, @last_action) = (Frozen.of(edited), Frozen.of(plan), action)
}

fn Editor.replan_renamed(edit self, take renamed: Play, action: Str, renaming: Renaming) {
  claim play.has_same_work(old renamed, @play.value) and @plan.starts_from(old renamed)
  claim @tells_conflicts_since(old self, renaming)

  // If the last search was cut short, another could take a renamed role from its actor.
  @replan(renamed, action, renaming, @plan.settled())
  named = @outfits_named()
  @trail.edit_value(trail => trail.follow(renaming, named))
}

fn Editor.outfits_named(self) -> Set<Text> { stage.outfits_named(@plan.cues) }

// The file now has the play's own names.
pub fn Editor.mark_saved(edit self) {
  named = @outfits_named()
  @trail.edit_value(trail => trail.mark_saved(named))
}

// Returns what the names in the file's times mean in the play as it is now.
pub fn Editor.aliases(self) -> Aliases { @trail.aliases_for(@outfits_named()) }

// The editor has the work of the last version in `from`, and tells its conflicts. The play that it
// had before is the last in `onto`.
spec fn Editor.has_stepped(
  self,
  before: Editor,
  from: [Frozen<Version>],
  onto: [Frozen<Version>],
) -> Bool {
  if from.last() is some(last) {
    play.has_same_work(last.play.value, @play.value)
      and @tells_conflicts_since(before, last.renaming)
      and onto.last() is some(kept)
      and identical(kept.play, before.play)
  }
}

// Returns false if there's nothing to undo.
pub fn Editor.undo(edit self) -> Bool {
  claim result == not (old @history).past.is_empty()
  claim @has_stepped(old self, (old @history).past, @history.future)

  @step(:back)
}

pub fn Editor.redo(edit self) -> Bool {
  claim result == not (old @history).future.is_empty()
  claim @has_stepped(old self, (old @history).future, @history.past)

  @step(:forward)
}

fn Editor.step(edit self, direction: Direction) -> Bool {
  version = @history.step(direction, @play) else return false
  action = "{direction.label}: {version.action}"
  match version.renaming {
    some(renaming) => @replan_renamed(version.play.value, action, renaming)
    none => @replan(version.play.value, action)
  }

  true
}

// Takes in the times that differ between what the file had and what it has now, and returns false
// if there are none.
pub fn Editor.take_in(edit self, known: Shop, found: Shop) -> Bool {
  claim merging.has_taken_in((old @play).value, known, found, (old self).aliases(), @play.value)
  claim if result {
    history.has_taken_in(old @history, known, found, (old self).aliases(), @history)
  }

  // The new times are judged against the casting as it stood, and what they make too tight is told.
  claim if result { @tells_conflicts_since(old self, none) } else { identical(self, old self) }
  claim result == any from: Text, to: Text { known.listed(from, to) != found.listed(from, to) }

  revisions = merging.revisions(known, found)
  if revisions.is_empty() { return false }

  // This pair is one that differs. Naming it keeps the proof quick.
  spec first = revisions[0]
  prove known.listed(first.from, first.to) != found.listed(first.from, first.to)

  aliases = @aliases()
  @history.take_in(revisions, known, found, aliases)
  (mine, meant) = (@play, merging.as_meant(revisions, known, found, aliases))
  @replan(
    merging.revised_play(mine.value, meant),
    "Took in {revisions.size.with_noun("time", "times")} from the file",
  )
  @news = Frozen.of(news.with_overruled(@news.value, mine.shop, meant))
  true
}

// Strikes what's at this line, or restores it if it's all struck already.
pub fn Editor.toggle_strike(edit self, at: Size, reach: Reach) {
  // The cut is judged against the casting as it stood, and what it makes too tight is told.
  claim identical(self, old self)
    or (@plan.starts_from((old @play).value) and @tells_conflicts_since(old self, none))
  claim play.has_same_pins((old @play).value, @play.value)

  // No words are lost, and cutting a line strikes or restores just that one.
  claim @play.lines.size == (old @play).lines.size
    and every line in 0..@play.lines.size { @play.lines[line].text == (old @play).lines[line].text }
  claim if reach is :line and (old @plan).cues[at].meaning is not :blank {
    @play.lines.size == (old @play).lines.size and every line in 0..@play.lines.size {
      (@play.lines[line].is_struck != (old @play).lines[line].is_struck) == (line == at)
    }
  }

  lines = lines_within(@plan.cues, at, reach)
  [first, ..] = lines else return
  is_struck = lines.any(line => not @plan.cues[line].is_struck)
  verb = if is_struck { "Struck" } else { "Restored" }
  span = if lines.size == 1 {
    "line {first + 1}"
  } else {
    "lines {first + 1}-{lines[lines.size - 1] + 1}"
  }

  spec before = @play.value
  @apply(
    "{verb} {span}",
    (edit edited) => for done, line in lines {
      invariant edited.lines.size == before.lines.size and every each in 0..before.lines.size {
        edited.lines[each].is_struck
          == if lines[..done].has(each) { is_struck } else { before.lines[each].is_struck }
      }

      edited.set_struck(line, is_struck)
    },
  )
}
