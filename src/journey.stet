import ./network { MinuteOfDay, Minutes, Shillings, StopId }

// What a search is asked for.
pub data Request { from: StopId, to: StopId, depart: MinuteOfDay, max_rides: Size }

pub data Leg {
  route: Text? = none,  // This is none for a walk.
  to: StopId,
  pause: Minutes = 0,  // Time spent letting minibuses go by, on top of the typical wait.
  wait: Minutes = 0,
  moving: Minutes,
  fare: Shillings = 0,
} where (route is none) == (fare == 0)

// Some legs in a row, with the stop that they reach and their totals.
pub type Journey {
  pub readonly legs: List<Leg>,
  pub readonly stop: StopId,
  pub readonly fare: Shillings,
  pub readonly minutes: Minutes,
  pub readonly rides: Size,
  pub readonly walking: Minutes,
}
  // **Each total equals the sum of its legs.**
  claim @fare == @legs.sum(leg => leg.fare)
  claim @minutes == @legs.sum(leg => leg.pause + leg.wait + leg.moving)
  claim @rides == @legs.count(leg => leg.route is not none)
  claim @walking == @legs.sum(leg => if leg.route is none { leg.moving } else { 0 })

  // No ride is free. So a ride can't beat a walk, and comparing rides is as good as comparing
  // changes.
  claim (@rides == 0) == (@fare == 0)

pub fn Journey.starting_at(stop: StopId) -> Journey {
  Journey { legs: [], stop, fare: 0, minutes: 0, rides: 0, walking: 0 }
}

pub fn Journey.then(self, leg: Leg) -> Journey {
  Journey {
    legs: @legs + [leg],
    stop: leg.to,
    fare: @fare + leg.fare,
    minutes: @minutes + leg.pause + leg.wait + leg.moving,
    rides: if leg.route is none { @rides } else { @rides + 1 },
    walking: if leg.route is none { @walking + leg.moving } else { @walking },
  }
}

// Neither a walk nor a single ride has a change.
pub fn Journey.changes(self) -> Size {
  claim if @rides == 0 { result == 0 } else { result + 1 == @rides }

  max(@rides - 1, 0)
}

pub fn Journey.is_as_good_as(self, other: Journey) -> Bool {
  @fare <= other.fare and @minutes <= other.minutes and @rides <= other.rides
}

// Whatever the limit on walking, the other journey isn't needed beside this one.
pub fn Journey.can_replace(self, other: Journey) -> Bool {
  @is_as_good_as(other) and @walking <= other.walking
}
