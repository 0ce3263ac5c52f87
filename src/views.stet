// What several routes send. Replies have their own types, so that a field that's added to a stored
// row isn't sent by accident.
import json { Json }
import ./schedule { Seat, SeatId }

pub const page_size = 200

pub data SeatView {
  interview: Text,
  seat: Int,
  skill: Text,
  candidate: Text,
  start: Moment,
  end: Moment,
}

pub SeatView is Json

pub fn SeatView.new(id: SeatId, seat: Seat) -> SeatView {
  SeatView {
    interview: id.0,
    seat: id.1,
    skill: seat.skill,
    candidate: seat.slot.candidate,
    start: seat.slot.start,
    end: seat.slot.end,
  }
}
