// The casting plan and the quick-change list, as text to print and pin up.
import printf
import unicode
import ./changes { Change }
import ./plan { Plan }
import ./play { Play }
import ./seconds
import ./wording

pub fn text(source: Play, plan: Plan) -> Text {
  running_time = seconds.show(plan.backstage.clock.running_time())
  quick = plan.changes.filter(change => change.is_quick())
  easy = plan.changes.filter(change => not change.is_quick())
  cut = plan.roles.filter(role => role.is_cut()).map(role => role.name)
  title = printf.replace_control_chars(source.title)
  var sections: List<Text> = [
    "{title}\nRuns about {running_time}, at {source.pace} words a minute.\n".trim_start(),
    section("CASTING PLAN (* is pinned)", casting_rows(plan)),
  ]

  if not plan.limits.is_empty() { sections.push(section("LIMITS", wording.all_limits(plan))) }
  sections.append([
    section("UNCAST ROLES", uncast_rows(plan)),
    section(
      "CONFLICTS AMONG THE PINS",
      plan.conflicts().map(change => wording.actors_sentence(plan, change))
        + plan.breaches().map(broken => wording.breach(plan, broken)),
    ),
    section(
      "QUICK CHANGES (under {seconds.show(changes.quick_margin)} to spare)",
      change_rows(plan, quick),
    ),
    section("OTHER CHANGES", change_rows(plan, easy)),
    section("ROLES THAT ARE CUT", cut),
    section("TO CHECK", wording.doubts(plan).map(doubt => doubt.text)),
  ])

  sections.join("\n")
}

fn section(title: Str, rows: [Text]) -> Text {
  if rows.is_empty() { return "{title}\n  None.\n" }
  "{title}\n" + rows.map(row => "  {printf.replace_control_chars(row.trim_end())}\n").join("")
}

fn columns(rows: [List<Text>], alignments: [unicode.Align]) -> List<Text> {
  unicode.format_table(rows, alignments).lines().map(line => Text(line))
}

fn casting_rows(plan: Plan) -> List<Text> {
  rows: List<List<Text>> = List.filled_by(plan.actors.size, actor => {
    names = plan.roles_of(actor).map(role => {
      plan.roles[role].name + if plan.pins[role] is none { "" } else { "*" }
    })

    [plan.actors[actor], if names.is_empty() { "(no role)" } else { names.join(", ") }]
  })

  columns(rows, [:left, :left])
}

fn uncast_rows(plan: Plan) -> List<Text> {
  var rows = List<Text>()
  for role in plan.uncast {
    rows.push(plan.roles[role].name)
    for reason in wording.why_uncast(plan, role) { rows.push("  {reason}") }
  }

  rows
}

// Two roles that are on together are a conflict, but not a change that anyone could dress.
fn change_rows(plan: Plan, listed: [Change]) -> List<Text> {
  var rows: List<List<Text>> = [["At", "Scene", "Line", "Actor", "Change", "Off", "Needs", ""]]
  for change in listed {
    if change.fit is :together { continue }
    line = wording.line_of(change)
    (offstage, needed) = wording.times(change)
    rows.push([
      seconds.show(plan.backstage.clock.seconds_before(line)),
      wording.scene_at(plan, line),
      "{line + 1}",
      wording.actor_of(plan, change),
      wording.from_and_to(plan, change),
      offstage,
      needed,
      wording.verdict(change),
    ])
  }

  if rows.size == 1 { return [] }
  columns(rows, [:right, :left, :right, :left, :left, :right, :right, :left])
}
