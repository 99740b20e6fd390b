import ./clock { Clock }
import ./helpers { cues_of, shop_of }
import ./stage { Stage }

// Every change takes ten seconds.
fn setup(text: Str) -> (Backstage, List<Role>) {
  lines = text.split('|').map(line => "[{line}]")
  cues = cues_of(lines.map(line => line[..]))
  (Backstage { clock: Clock(cues, 60), shop: shop_of(["* > *: 10"]) }, Stage(cues).roles)
}

// Returns the changes of an actor who plays every role.
fn solo(text: Str) -> List<Change> {
  (backstage, roles) = setup(text)
  for_cast(backstage, roles, List.filled(roles.size, 0), 1)
}

fn outline(changes: [Change]) -> List<(Text, Fit)> {
  changes.map(
    change => ("{change.from.appearance.outfit}>{change.to.appearance.outfit}", change.fit)
  )
}

test "each change is from one turn to the next, there and back" {
  changes = solo("Enter A|Exit A|Pause 40|Enter B|Exit B|Enter B|Exit B|Pause 9|Enter A")
  expect outline(changes) == [("A>B", :in_time(40, 10)), ("B>A", :too_tight(9, 10))]
  expect changes.map(change => (change.is_quick(), change.is_conflict()))
    == [(false, false), (true, true)]
}

test "a change is quick when it has under half a minute to spare" {
  expect solo("Enter A|Exit A|Pause 39|Enter B")[0].is_quick()
}

test "a meeting onstage doesn't hide the tight change after it" {
  changes = solo("Enter A|Enter B|Exit B|Pause 60|Exit A|Pause 5|Enter C")
  expect outline(changes)
    == [("B>C", :in_time(65, 10)), ("A>B", :together), ("A>C", :too_tight(5, 10))]
}
