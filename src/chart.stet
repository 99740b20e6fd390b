// A row that shows when some roles are onstage, with the whole play across its width.
import extra/term_ui as ui
import extra/tui { Frame, Style }
import ./plan { Plan }
import ./styles

pub fn strip(plan: Plan, roles: [(Size, Style)]) {
  ui.canvas(height: :fixed(1), (edit frame) => draw(edit frame, plan, roles))
}

// However short an appearance is, it gets a cell.
fn draw(edit frame: Frame, plan: Plan, roles: [(Size, Style)]) {
  frame.put(0, 0, "·".repeat(frame.columns), styles.muted)
  for (role, style) in roles {
    for appearance in plan.roles[role].appearances {
      first = column_of(plan, appearance.enters, frame.columns)
      end = column_of(plan, appearance.exits, frame.columns)
      frame.put(first, 0, "▆".repeat(max(end - first, 1)), style)
    }
  }
}

fn column_of(plan: Plan, line: Size, columns: Size) -> Int {
  clock = plan.backstage.clock
  clock.seconds_before(line) * columns / (clock.running_time() + 1)
}
