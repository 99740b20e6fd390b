import random
import ./editor { Editor }
import ./helpers { opened }
import ./play { Play }
import ./rehearsal {
  Event, Production, Timed, any_production, company_size, limited_production, random_round,
  role_count,
}

fn told(editor: Editor) -> List<Text> {
  editor.news.value.filter(notice => notice.tone is :conflict | :quick).map(notice => notice.text)
}

// Ann makes the same change twice, and is a second short for the later one.
const twice = "@pace 60|@actor Ann|@change * > *: 3|@pin A: Ann|@pin B: Ann|"
  + "[Enter A]|[Exit A]|ALL: one two|three|[Enter B]|[Exit B]|[Pause 60]|"
  + "[Enter A]|[Exit A]|ALL: one two|[Enter B]"

test "a cut is told at its own line, though a later change is just as tight" {
  var editor = opened(twice)
  if each(true, false) {
    editor.toggle_strike(3, :line)
  } else {
    editor.apply("Deleted", (edit edited) => edited.remove_line(3))
  }

  expect told(editor) == ["Ann: A → B: 0:01 short (off 0:02, needs 0:03) at line 2"]
}

test "a cut is told, though the same edit mends a change that was just as tight" {
  var editor = opened(twice)
  editor.apply("Moved a word", (edit edited) => {
    edited.set_struck(3, true)
    edited.replace_lines(9, 10, ["ALL: one two three"])
  })

  expect told(editor) == [
    "Ann: A → B: 0:01 short (off 0:02, needs 0:03) at line 2",
    "Ann: A → B: 0:00 to spare (off 0:03, needs 0:03) at line 9",
  ]
}

test "lines that are added or taken out elsewhere bring no news" {
  var editor = opened(twice)
  at = each(0, 1, 5, 7, 11)
  editor.apply("Added", (edit edited) => edited.replace_lines(at, at, ["# One", "", "[Thunder]"]))
  expect told(editor).is_empty()
  expect editor.undo() and told(editor).is_empty()
}

// A notice, and the line that it names. An untimed change is news again if its time offstage
// alters, though its notice doesn't give that.
data Expected { tone: Tone, text: Text, line: Size, offstage: Int? = none }

fn Production.last_before(self, line: Size, is_wanted: fn(Event) -> Bool) -> Size {
  @events[..line].find_last_where(((event, is_struck)) => not is_struck and is_wanted(event))
    else panic("it's been played")
}

fn Production.turn_at(self, line: Size) -> Text {
  :enter(role, outfit) = @events[line].0 else panic("it's an entrance")
  "R{role} as O{outfit}"
}

fn Production.notice_for(self, actor: Size, timed: Timed) -> Expected {
  entrance = @last_before(timed.line, event => event is :enter(role, _) and role == timed.from)
  (from, to) = ("Actor {actor}: {@turn_at(entrance)}", @turn_at(timed.line))
  offstage = timed.offstage else return Expected {
    tone: :conflict,
    text: "{from} and {to}: onstage together",
    line: timed.line,
  }

  verdict = if timed.needed is some(needed) {
    margin = "0:{(offstage - needed).abs().zero_pad(2)} {if timed.is_missed { "short" } else { "to spare" }}"
    "{margin} (off 0:{offstage.zero_pad(2)}, needs 0:{needed.zero_pad(2)})"
  } else {
    "not timed by the shop"
  }

  Expected {
    tone: if timed.is_missed { :conflict } else { :quick },
    text: "{from} → {to}: {verdict}",
    line: @last_before(timed.line, event => event == :exit(timed.from)),
    offstage,
  }
}

// Returns a notice for each quick or missed change, if the roles have the actors that this play
// has.
fn Production.strains(self, source: Play) -> List<Expected> {
  var found = List<Expected>()
  for actor in 0..company_size {
    roles = List
      .filled_by(role_count, role => Size(role))
      .filter(role => source.actor_of("R{role}") == "Actor {actor}")
    for timed in @time_changes(roles) {
      is_easy =
        (timed.offstage, timed.needed) is (some(offstage), some(needed)) and offstage >= needed + 30
      if not is_easy { found.push(@notice_for(actor, timed)) }
    }
  }

  found
}

// Strikes, restores or deletes some lines, in both. It keeps each entrance with its exit, as the
// rehearsal needs. Returns the line that it has deleted, if any.
fn cut_at_random(edit production: Production, edit editor: Editor, edit rng: random.Rng) -> Size? {
  count = production.events.size
  (at, role) = (rng.below(count), rng.below(role_count))
  is_filler = production.events[at].0 is :words(none, _) | :pause(_)
  match rng.below(4) {
    0 if is_filler => {
      editor.apply("Deleted", (edit edited) => edited.remove_line(at))
      production.events.remove(at)
      return at
    }
    1 | 2 if is_filler => {
      editor.toggle_strike(at, if rng.below(2) == 0 { :line } else { :speech })
      production.events[at].1 = not production.events[at].1
    }
    kind => {
      for line, edit each in production.events {
        is_cut = match each.0 {
          :words(none, _) | :pause(_) => kind != 3 and at <= line < at + 8
          :enter(who, _) | :exit(who) | :words(some(who), _) => kind == 3 and who == role
        }

        if is_cut { each.1 = true }
      }

      editor.apply(
        "Struck",
        (edit edited) => for line, (_, is_struck) in production.events {
          edited.set_struck(line, is_struck)
        },
      )
    }
  }

  none
}

// The production on the other side of an edit, and the line that the edit deleted, if any.
data Step { production: Production, deleted: Size? }

type History { past: List<Step> = [], future: List<Step> = [] }

// Cuts, recasts, undoes or redoes, in both. Returns where lines were added, and how many, or none
// if it did nothing.
fn History.edit_at_random(
  edit self,
  edit production: Production,
  edit editor: Editor,
  edit rng: random.Rng,
) -> (Size, Int)? {
  kind = rng.below(8)
  if kind < 3 {
    is_undo = kind < 2
    step = try if is_undo { @past.pop() } else { @future.pop() }
    expect if is_undo { editor.undo() } else { editor.redo() }
    edit other = if is_undo { @future } else { @past }
    other.push(Step { ..step, production: replace(edit production, step.production) })
    return if step.deleted is some(at) {
      (at, if is_undo { 1 } else { -1 })
    } else {
      (0, 0)
    }
  }

  (before, untouched) = (editor, production)
  var deleted: Size? = none
  if kind == 3 {
    editor.apply("Recast", (edit edited) => edited.keep_proposals(Set()))
  } else {
    deleted = cut_at_random(edit production, edit editor, edit rng)
  }

  if editor == before { return none }
  @past.push(Step { production: untouched, deleted })
  @future.clear()
  if deleted is some(at) { (at, -1) } else { (0, 0) }
}

test "after each edit, the news has just the changes that it strains in rehearsal" (seed: u64) {
  var rng = random.new(seed), history = History {}
  var production = if each(true, false) { any_production(seed) } else { random_round(edit rng) }
  var editor = opened(production.written())
  for _ in 0..12 {
    if production.events.is_empty() { break }
    standing = editor.play
    var known = production.strains(standing.value)
    (at, added) = history.edit_at_random(edit production, edit editor, edit rng) else continue
    for edit each in known {
      if each.line >= at { each.line += added }
    }

    // She hears what the casting that she was looking at can't do, and all that the new one has.
    var strains = Set.of(production.strains(standing.value).filter(each => each.tone is :conflict))
    strains.extend(production.strains(editor.play.value))
    expected = strains.keys()
      .filter(each => not known.has(each))
      .map(each => Notice { tone: each.tone, text: "{each.text} at line {each.line + 1}" })
    found = editor.news.value.filter(notice => notice.tone is :conflict | :quick)
    expect found.sorted_by(notice => notice.text[..])
      == expected.sorted_by(notice => notice.text[..])
    expect editor.news.value.map(notice => Int(notice.tone)).is_sorted()
  }
}

test "after each edit, the news has just the broken limits that are new" (seed: u64) {
  var rng = random.new(seed), history = History {}, production = limited_production(seed)
  production.pins = List.filled_by(role_count, _ => Size.of(rng.below(company_size + 1) - 1))
  var editor = opened(production.written()), known = List<rehearsal.Breach>()
  for _ in 0..12 {
    broken = production.breaches(production.pins)
    fresh = broken.filter(each => not known.has(each))
    found = told(editor).filter(text => text.contains(" pinned to "))
    expect found.size == fresh.size
    for each in fresh {
      (roles, words) = match each {
        :unlisted(role) => ([role, role], "shortlist")
        :shared(role, other) => ([role, other], "kept apart")
        :split(role, other) => ([role, other], "doubled")
      }

      expect found.any(
        text => text.contains(words) and roles.all(role => {
          text.contains("R{role} ") and text.contains("Actor {production.pins[role] else -1}")
        })
      )
    }

    if production.events.is_empty() { break }
    known = broken
    while history.edit_at_random(edit production, edit editor, edit rng) is none {
      if rng.below(20) == 0 { return }
    }
  }
}
