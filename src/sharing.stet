// Says whether one actor can go straight from one appearance to another.
import ./clock { Clock }
import ./shop { Shop }
import ./stage { Appearance }

// What decides whether there's time for a change.
pub data Backstage { clock: Clock, shop: Shop }

// How one appearance follows another. Times are in seconds.
pub type Fit =
  | together
  | untimed(offstage: Int)
  | too_tight(offstage: Int, needed: Int)
  | in_time(offstage: Int, needed: Int)

// The rule: she's off before she's on again, for at least as long as the shop says.
pub spec fn leaves_time(backstage: Backstage, first: Appearance, second: Appearance) -> Bool {
  first.exits <= second.enters
    and backstage.shop.time_for(first.outfit, second.outfit) is some(needed)
    and backstage.clock.seconds_between(first.exits, second.enters) >= needed
}

pub fn Backstage.fit(self, first: Appearance, second: Appearance) -> Fit {
  claim (result is :in_time(_, _)) == leaves_time(self, first, second)

  // The times that the director is shown are the clock's and the shop's.
  claim (result is :together) == (second.enters < first.exits)
  claim if result is :untimed(offstage) | :too_tight(offstage, _) | :in_time(offstage, _) {
    offstage == @clock.seconds_between(first.exits, second.enters)
  }

  claim if result is :untimed(_) { @shop.time_for(first.outfit, second.outfit) is none }
  claim if result is :too_tight(_, needed) | :in_time(_, needed) {
    @shop.time_for(first.outfit, second.outfit) is some(time) and needed == time
  }

  if first.exits > second.enters { return :together }
  offstage = @clock.seconds_between(first.exits, second.enters)
  needed = @shop.time_for(first.outfit, second.outfit) else return :untimed(offstage)
  if offstage < needed { :too_tight(offstage, needed) } else { :in_time(offstage, needed) }
}

pub fn Fit.is_in_time(self) -> Bool { self is :in_time(_, _) }
