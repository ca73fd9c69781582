// The network as the search sees it: each stop, with every ride and walk that leaves it. The old
// module works these out, so its rules for fares aren't repeated here.
import unicode

pub const minutes_per_day = 24 * 60

pub type Minutes = Int where it >= 0
pub type Shillings = Int where it >= 0
pub type MinuteOfDay = Int where 0 <= it < minutes_per_day
pub type StopId = Size  // A position in Network.stops.

pub data Ride {
  route: Text,
  to: StopId,
  wait: Minutes,
  minutes: Minutes,
  fare: Shillings,
  rush_fare: Shillings,
} where 0 < fare <= rush_fare

pub data Walk { to: StopId, minutes: Minutes }
pub data Stop { name: Text, rides: List<Ride>, walks: List<Walk> }

// It comes every day, and includes its start but not its end.
pub data RushHour { start: MinuteOfDay, end: MinuteOfDay } where start < end

pub data Network { stops: List<Stop>, rush_hours: List<RushHour> }
  where every stop in stops {
    stop.rides.all(ride => ride.to < stops.size) and stop.walks.all(walk => walk.to < stops.size)
  }

pub spec fn Network.is_named(self, stop: Int, name: Str) -> Bool {
  0 <= stop < @stops.size and unicode.name_key(@stops[stop].name) == unicode.name_key(name)
}

pub fn Network.find_stop(self, name: Str) -> StopId? {
  claim if result is some(stop) { @is_named(stop, name) }

  key = unicode.name_key(name)
  @stops.find_where(stop => unicode.name_key(stop.name) == key)
}

// A time is the minutes since midnight on the day that the journey starts.
pub fn Network.is_rush(self, time: Minutes) -> Bool {
  @rush_hours.any(rush => rush.start <= time % minutes_per_day < rush.end)
}

// Returns how long it is until fares are low, which is 0 outside rush hour.
pub fn Network.rush_left(self, time: Minutes) -> Minutes {
  claim not @is_rush(time + result)
  claim every minute in time..time + result { @is_rush(minute) }

  // This ends, since no RushHour can include the last minute of a day.
  var left = 0
  while @is_rush(time + left) { left += 1 }
  left
}
