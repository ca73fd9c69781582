// What a traveler asks for. With a deadline, each leaving time is a request of its own.
import ./journey { Request }
import ./network { MinuteOfDay, Minutes, StopId, minutes_per_day }
import ./travel

pub type Timing =
  | leave_at(MinuteOfDay)
  | arrive_by(MinuteOfDay)
  | between(earliest: MinuteOfDay, deadline: MinuteOfDay)

pub data Trip { from: StopId, to: StopId, timing: Timing, max_rides: Size }

pub fn Trip.has_deadline(self) -> Bool { @timing is not :leave_at(_) }

// Returns the minutes from the earliest start to the deadline, if the trip has both.
pub fn Trip.time_available(self) -> Minutes? {
  :between(earliest, deadline) = @timing else return none
  (deadline - earliest).floor_mod(minutes_per_day)
}

// Leaves as early as the traveler can. With just a deadline, that's a whole number of days before.
pub fn Trip.first_request(self) -> Request {
  // Other claims name this request, so it's tied to their own terms here.
  claim result == travel.setting_out(self, @time_available() else 0)
  claim if @timing is :between(earliest, _) { result.depart == earliest }

  match @timing {
    :leave_at(clock) | :arrive_by(clock) | :between(clock, _) => @leaving_at(clock)
  }
}

// Leaves when a choice with this time does.
pub fn Trip.request_for(self, time: Minutes) -> Request {
  match @timing {
    :leave_at(clock) => @leaving_at(clock)
    :arrive_by(deadline) | :between(_, deadline) =>
      @leaving_at((deadline - time).floor_mod(minutes_per_day))
  }
}

fn Trip.leaving_at(self, depart: MinuteOfDay) -> Request {
  Request { from: @from, to: @to, depart, max_rides: @max_rides }
}
