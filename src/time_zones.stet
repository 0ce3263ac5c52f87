// A seat keeps the week that it was booked with, so the server may only start in a time zone that
// agrees with those weeks.
import settings
import zone
import ./schedule { SeatId, week_of }
import ./state { State }

// An interview that started longer ago than this may be in any week. 7 days wouldn't do, since
// the old zone and the new may each be a day from UTC. README.md promises 14, which is more than
// that needs, and `limits_count_the_real_week` proves that it's enough.
const look_back = 14 * 24h

// Fails if `time_zone` would put a recent or upcoming interview in another week.
pub fn check_weeks(state: State, time_zone: zone.Zone, now: Moment) {
  claim succeeds == state.has_right_weeks(time_zone, now)

  for id in state.seats.all_by(it => it.start).from(now - look_back).keys() {
    if state.seats.get(id) is some(seat) and seat.slot.week != week_of(seat.slot.start, time_zone) {
      fail settings.invalid(
        "TIME_ZONE",
        "it would put interview {id.0} in another week. Start in the zone that it was booked in",
      )
    }
  }
}

// Limits go by the stored weeks. Once those are right, the seats that count with an upcoming one
// are just those that start in its week, however long ago the others were booked, and in whatever
// zone.
pub proof fn limits_count_the_real_week(
  state: State,
  time_zone: zone.Zone,
  now: Moment,
  booked_in: zone.Zone,
  a: SeatId,
  b: SeatId,
) {
  require state.has_right_weeks(time_zone, now)
  claim if state.seats.row(a) is some(upcoming)
      and now < upcoming.slot.start
      and state.seats.row(b) is some(other)
      and other.slot.week == week_of(other.slot.start, booked_in)
      and is_near_utc(booked_in, other.slot.start)
      and is_near_utc(time_zone, other.slot.start)
      and is_near_utc(time_zone, upcoming.slot.start) {
    (other.slot.week == upcoming.slot.week)
      == (week_of(other.slot.start, time_zone) == week_of(upcoming.slot.start, time_zone))
  }
}

// A `Zone` may be a week off, but no place on Earth is.
spec fn is_near_utc(time_zone: zone.Zone, moment: Moment) -> Bool {
  -86_400 <= time_zone.offset_at(moment).seconds <= 86_400
}
