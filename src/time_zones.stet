// A seat keeps the week that it was booked with, so the server may only start in a time zone that
// agrees with those weeks.
import settings
import zone
import ./schedule { SeatId, week_of }
import ./state { State }

// An interview that started longer ago than this may be in any week.
const look_back = 14 * 24h

// Fails if `time_zone` would put a recent or upcoming interview in another week.
pub fn check_weeks(state: State, time_zone: zone.Zone, now: Moment) {
  for id in state.seats.all_by(it => it.start).from(now - look_back).keys() {
    if state.seats.get(id) is some(seat) and seat.slot.week != week_of(seat.slot.start, time_zone) {
      fail settings.invalid(
        "TIME_ZONE",
        "it would put interview {id.0} in another week. Start in the zone that it was booked in",
      )
    }
  }
}
