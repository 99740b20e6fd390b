import ./changes { can_share }
import ./helpers { cues_of, shop_of }
import ./stage { Role, Stage }

// At this pace, each word takes a second.
fn setup(lines: [Str], timing: Str) -> (Backstage, List<Role>) {
  cues = cues_of(lines)
  (Backstage { clock: Clock(cues, 60), shop: shop_of([timing]) }, Stage(cues).roles)
}

fn first_two_can_share(lines: [Str], timing: Str) -> Bool {
  (backstage, roles) = setup(lines, timing)
  expect can_share(backstage, roles, 0, 1) == can_share(backstage, roles, 1, 0)
  can_share(backstage, roles, 0, 1)
}

const three_seconds_apart: List<Str> = [
  "[Enter A]", "[Exit A]", "~[Enter B]", "C: one two three", "[Enter B]",
]

test "a change may take exactly the time that there is, and no more" {
  expect first_two_can_share(three_seconds_apart, "A > B: 3")
  expect not first_two_can_share(three_seconds_apart, "A > B: 4")
}

test "a change that the shop hasn't timed isn't allowed" {
  expect not first_two_can_share(three_seconds_apart, "B > A: 1")
}

test "roles that meet can't be shared, even in silence and in one outfit" {
  expect not first_two_can_share(["[Enter A]", "[Enter B as A]", "[Exit A]"], "* > *: 0")
  expect first_two_can_share(["[Enter A]", "[Exit A]", "[Enter B as A]"], "* > *: 9")
}

test "the change back into an actor's first role needs time too" {
  lines = ["[Enter A]", "[Exit A]", "[Pause 9]", "[Enter B]", "[Exit B]", "[Pause 2]", "[Enter A]"]
  expect first_two_can_share(lines, "A <> B: 2") and not first_two_can_share(lines, "A <> B: 3")
}

test "two roles are judged by the changes that one actor would make between them" {
  lines = ["[Enter A]", "[Exit A]", "[Pause 5]", "[Enter B]", "[Exit B]", "[Enter B as X]"]
  expect not first_two_can_share(lines, "A > *: 5")
  expect first_two_can_share(lines[..5] + ["[Enter A as B]"], "A > B: 5")
}

test "a role needs time for its own changes" {
  needed = each(5, 6)
  (backstage, roles) =
    setup(["[Enter A]", "[Exit A]", "[Pause 5]", "[Enter A as X]"], "A > X: {needed}")
  expect changes.conflicts_of(backstage, roles, [0], 0).is_empty() == (needed == 5)
}
