// Says whether one actor can make two appearances, and so whether she can play two roles.
import ./clock { Clock }
import ./shop { Shop }
import ./stage { Appearance, Role }

// What decides whether there's time for a change.
pub data Backstage { clock: Clock, shop: Shop }

// How one appearance follows another. Times are in seconds.
pub type Fit =
  | together
  | untimed(offstage: Int)
  | too_tight(offstage: Int, needed: Int)
  | in_time(offstage: Int, needed: Int)

// The rule: she's off before she's on again, for at least as long as the shop says.
pub spec fn leaves_time(backstage: Backstage, first: Appearance, second: Appearance) -> Bool {
  first.exits <= second.enters
    and backstage.shop.time_for(first.outfit, second.outfit) is some(needed)
    and backstage.clock.seconds_between(first.exits, second.enters) >= needed
}

pub spec fn is_playable(backstage: Backstage, role: Role) -> Bool {
  every later in 0..role.appearances.size {
    every earlier in 0..later {
      leaves_time(backstage, role.appearances[earlier], role.appearances[later])
    }
  }
}

pub spec fn is_shareable(backstage: Backstage, role: Role, other: Role) -> Bool {
  every a in role.appearances {
    every b in other.appearances { leaves_time(backstage, a, b) or leaves_time(backstage, b, a) }
  }
}

pub fn Backstage.fit(self, first: Appearance, second: Appearance) -> Fit {
  claim (result is :in_time(_, _)) == leaves_time(self, first, second)

  if first.exits > second.enters { return :together }
  offstage = @clock.seconds_between(first.exits, second.enters)
  needed = @shop.time_for(first.outfit, second.outfit) else return :untimed(offstage)
  if offstage < needed { :too_tight(offstage, needed) } else { :in_time(offstage, needed) }
}

pub fn Fit.is_in_time(self) -> Bool { self is :in_time(_, _) }

// A role that has several outfits needs time for its own changes.
pub fn Backstage.can_play(self, role: Role) -> Bool {
  claim result == is_playable(self, role)

  for later, second in role.appearances {
    for first in role.appearances[..later] {
      if not @fit(first, second).is_in_time() { return false }
    }
  }

  true
}

pub fn Backstage.can_share(self, role: Role, other: Role) -> Bool {
  claim result == is_shareable(self, role, other)

  role.appearances.all(a => other.appearances.all(b => {
    @fit(a, b).is_in_time() or @fit(b, a).is_in_time()
  }))
}
