import ./clock { Clock }
import ./helpers { cues_of, shop_of }
import ./stage { Stage }

// A meets B, C meets nobody, and D has been cut.
fn settled(
  actor_count: Size,
  pins: [Actor?],
  wishes: [Actor?],
  previous: [Actor?] = nobody,
  limits: [Constraint] = [],
) -> List<Actor?> {
  cues = cues_of(["[Enter A, B]", "[Exeunt]", "[Pause 5]", "[Enter C]", "~[Enter D]"])
  grant(
    Backstage { clock: Clock(cues, 60), shop: shop_of(["* > *: 5"]) },
    Stage(cues).roles,
    limits,
    actor_count,
    pins,
    previous,
    wishes,
  )
}

const nobody: List<Actor?> = [none, none, none, none]

test "safe wishes are granted, but a role that's cut gets no actor" {
  expect settled(3, nobody, [2, 1, 2, 0]) == [2, 1, 2, none]
}

test "a wish that clashes is refused, and the role goes to someone who is free" {
  expect settled(2, nobody, [0, 0, 0, none]) == [0, 1, 0, none]
  expect settled(1, nobody, [0, 0, 0, none]) == [0, none, 0, none]
}

test "pins are kept, even if they clash or the role is cut" {
  expect settled(2, [1, 1, none, 1], [0, 0, 1, 0]) == [1, 1, 1, 1]
}

test "a pin comes before an earlier role's wish" {
  expect settled(1, [none, 0, none, none], [0, none, none, none]) == [none, 0, 0, none]
}

test "a wish that only moves roles about, or casts less, gives way to the standing casting" {
  wishes: List<Actor?> = each([1, 0, 0, none], [0, 0, 0, none], nobody)
  expect settled(2, nobody, wishes, previous: [0, 1, 1, 1]) == [0, 1, 1, none]
}

test "the standing casting gives way if it doesn't work, or if more is cast" {
  expect settled(2, nobody, [1, 0, 0, none], previous: [0, 0, 1, none]) == [1, 0, 0, none]
  expect settled(2, nobody, [1, 0, 0, none], previous: [0, none, 1, none]) == [1, 0, 0, none]
}

test "a wish that breaks a limit is refused, and so is a standing casting that does" {
  limit: Constraint = each(:barred(2, 0), :apart(0, 2), :double(1, 2))
  broken: List<Actor?> = [0, 1, 0, none]
  expect settled(2, [0, 1, none, none], broken, each(nobody, broken), [limit]) == [0, 1, 1, none]
}
