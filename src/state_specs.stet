// The terms in which the claims describe the stored data. None of this runs.
part of state

import ./schedule { Slot, week_of }

// What's true of the data at one moment

// Nobody has two seats that overlap, or two with the same candidate.
pub spec fn State.has_no_clashes(self) -> Bool {
  every a: SeatId, b: SeatId {
    if a != b
        and @seats.row(a) is some(one)
        and @seats.row(b) is some(other)
        and one.holder is not none
        and one.holder == other.holder {
      one.slot.candidate != other.slot.candidate
        and (one.slot.end <= other.slot.start or other.slot.end <= one.slot.start)
    }
  }
}

// No candidate has two interviews that overlap.
pub spec fn State.has_no_candidate_clashes(self) -> Bool {
  every a: SeatId, b: SeatId {
    if a.0 != b.0
        and @seats.row(a) is some(one)
        and @seats.row(b) is some(other)
        and one.slot.candidate == other.slot.candidate {
      one.slot.end <= other.slot.start or other.slot.end <= one.slot.start
    }
  }
}

pub proof fn new_state_has_no_clashes() {
  claim State {}.has_no_clashes() and State {}.has_no_candidate_clashes()
}

// All of an interview's seats have the same candidate.
pub spec fn State.has_one_candidate_each(self) -> Bool {
  every a: SeatId, b: SeatId {
    if a.0 == b.0 and @seats.row(a) is some(one) and @seats.row(b) is some(other) {
      one.slot.candidate == other.slot.candidate
    }
  }
}

pub proof fn new_state_has_one_candidate_each() { claim State {}.has_one_candidate_each() }

pub spec fn State.holds_upcoming(self, name: Str, id: SeatId, now: Moment) -> Bool {
  @seats.row(id) is some(seat) and seat.holder == name and now < seat.slot.start
}

// Each interview counts in its week by `time_zone`, unless it started more than 14 days ago.
pub spec fn State.has_right_weeks(self, time_zone: zone.Zone, now: Moment) -> Bool {
  every id: SeatId {
    if @seats.row(id) is some(seat) and now - 14 * 24h <= seat.slot.start {
      seat.slot.week == week_of(seat.slot.start, time_zone)
    }
  }
}

// This doesn't use an index, so the proofs also show that the index counts the right seats.
pub spec fn State.seats_in_week(self, name: Text, week: Int) -> SpecMap<SeatId, Seat> {
  @seats.contents().filter((_, seat) => seat.holder == name and seat.slot.week == week)
}

pub spec fn State.load(self, name: Text, week: Int) -> Int {
  opaque
  @seats_in_week(name, week).size()
}

// Whether a seat's holder, if it has one, is within their limit for its week.
pub spec fn State.fits_limit(self, seat: Seat) -> Bool {
  if seat.holder is some(name) {
    @interviewers.row(name) is some(interviewer)
      and @load(name, seat.slot.week) <= interviewer.weekly_limit
  }
}

// Nobody is over their limit in a week where they have an interview to come.
pub spec fn State.is_within_limits(self, now: Moment) -> Bool {
  every id: SeatId {
    if @seats.row(id) is some(seat) and now < seat.slot.start { @fits_limit(seat) }
  }
}

// Whether `name` has no absence that touches the slot.
pub spec fn State.is_present(self, name: Str, slot: Slot) -> Bool {
  every id: Text {
    if @absences.row(id) is some(absence) and absence.interviewer == name {
      absence.end <= slot.start or slot.end <= absence.start
    }
  }
}

// Whether a seat's holder, if it has one, has its skill and isn't absent for it.
pub spec fn State.fits_holder(self, seat: Seat) -> Bool {
  if seat.holder is some(name) {
    @interviewers.row(name) is some(interviewer)
      and interviewer.skills.has(seat.skill)
      and @is_present(name, seat.slot)
  }
}

pub spec fn State.has_dropped_out(self, name: Str, seat: Seat) -> Bool {
  (@interviewers.row(name) is some(interviewer) and not interviewer.skills.has(seat.skill))
    or not @is_present(name, seat.slot)
}

// Nobody has an upcoming seat that they aren't qualified for, or are absent for.
pub spec fn State.has_fit_holders(self, now: Moment) -> Bool {
  every id: SeatId {
    if @seats.row(id) is some(seat) and now < seat.slot.start { @fits_holder(seat) }
  }
}

// Whether `name` could have an empty seat, beside those that they have.
pub spec fn State.may_take(self, name: Text, seat: Seat) -> Bool {
  @interviewers.row(name) is some(interviewer)
    and interviewer.skills.has(seat.skill)
    and @is_present(name, seat.slot)
    and @load(name, seat.slot.week) < interviewer.weekly_limit
    and every id: SeatId {
      if @seats.row(id) is some(other) and other.holder == name {
        other.slot.candidate != seat.slot.candidate
          and (other.slot.end <= seat.slot.start or seat.slot.end <= other.slot.start)
      }
    }
}

// Every change keeps these true. So does a new server, and so does time passing.
pub proof fn upcoming_seats_start_and_stay_proper(state: State, now: Moment, later: Moment) {
  require now <= later
  claim State {}.is_within_limits(now) and State {}.has_fit_holders(now)
  claim if state.is_within_limits(now) { state.is_within_limits(later) }
  claim if state.has_fit_holders(now) { state.has_fit_holders(later) }
}

// What an edit may do

// No seat has changed in an interview that had begun by `now`.
pub spec fn State.has_same_past(self, before: State, now: Moment) -> Bool {
  every id: SeatId {
    if before.seats.row(id) is some(seat) and seat.slot.start <= now { @seats.row(id) == seat }
  }
}

// A seat that's over its holder's limit was already there, and already over it.
pub spec fn State.breaks_no_limit(self, before: State) -> Bool {
  every id: SeatId {
    if @seats.row(id) is some(seat) and not @fits_limit(seat) {
      before.seats.row(id) == seat and not before.fits_limit(seat)
    }
  }
}

// A seat that's new or has changed fits its holder.
pub spec fn State.seats_only_the_fit(self, before: State) -> Bool {
  every id: SeatId {
    if @seats.row(id) is some(seat) and before.seats.row(id) != seat { @fits_holder(seat) }
  }
}

// Each seat is as it was, unless it's still to come and its holder has dropped out of it.
pub spec fn State.only_empties_seats(self, before: State, now: Moment) -> Bool {
  every id: SeatId {
    @seats.row(id) == before.seats.row(id)
      or (before.seats.row(id) is some(was)
        and @seats.row(id) is some(seat)
        and now < was.slot.start
        and seat.slot == was.slot
        and seat.skill == was.skill
        and seat.holder is none
        and was.holder is some(name)
        and @has_dropped_out(name, was))
  }
}

// No absence is lost, and a new one touches no upcoming seat of its interviewer's.
pub spec fn State.only_adds_absences_around_seats(self, before: State, now: Moment) -> Bool {
  every id: Text {
    @absences.row(id) == before.absences.row(id)
      or (before.absences.row(id) is none
        and @absences.row(id) is some(absence)
        and every seat_id: SeatId {
          if @seats.row(seat_id) is some(seat)
              and seat.holder == absence.interviewer
              and now < seat.slot.start {
            absence.end <= seat.slot.start or seat.slot.end <= absence.start
          }
        })
  }
}

pub spec fn State.adds_no_load(self, before: State) -> Bool {
  every name: Text, week: Int { @load(name, week) <= before.load(name, week) }
}

spec fn share_of_load(row: Seat?, name: Text, week: Int) -> Int {
  if row is some(seat) and seat.holder == name and seat.slot.week == week { 1 } else { 0 }
}

// Editing one seat moves each load by just that seat's share of it.
pub proof fn loads_follow_seat(before: State, after: State, id: SeatId) {
  require after.seats.differs_only_at(before.seats, id)
  claim every name: Text, week: Int {
    after.load(name, week) - share_of_load(after.seats.row(id), name, week)
      == before.load(name, week) - share_of_load(before.seats.row(id), name, week)
  } by {
    spec (earlier, later) = (before.seats_in_week(name, week), after.seats_in_week(name, week))

    prove earlier.without(id) == later.without(id)
    prove earlier.without(id).size() == later.without(id).size()
  }
}
