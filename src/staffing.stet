// Who may take a seat. Every seat gets its holder through `assign`.
import error
import ./schedule {
  Absence, Interviewer, Name, Seat, SeatId, Slot, longest_interview, longest_short_absence,
}
import ./state { State, loads_follow_seat }

// Why someone can't take a seat.
pub type Conflict =
  | not_an_interviewer
  | not_qualified
  | absent
  | double_booked
  | same_candidate
  | over_limit

table describe(conflict: Conflict) -> Literal {
  :not_an_interviewer => "that person isn't an interviewer"
  :not_qualified      => "the interviewer doesn't have the seat's skill"
  :absent             => "the interviewer is absent at that time"
  :double_booked      => "the interviewer has another interview at that time"
  :same_candidate     => "the interviewer is already assigned to that candidate"
  :over_limit         => "the interviewer would be over their weekly limit"
}

pub fn Conflict.to_error(self) -> error.Error { error.conflict("{describe(self)}", code: "{self}") }

// Gives an empty seat to `name`, or fails with the reason that they can't have it.
pub fn assign(edit state: State, id: SeatId, name: Name) {
  claim if (old state).has_no_clashes() { state.has_no_clashes() }
  claim state.breaks_no_limit(old state)
  claim state.seats_only_the_fit(old state)
  claim if succeeds {
    state.seats.row(id) is some(seat)
      and seat.holder == name
      and state.fits_holder(seat)
      and state.fits_limit(seat)
  }

  // Nobody is turned down without cause.
  claim if fails {
    (old state).seats.row(id) is some(seat) and not (old state).may_take(name, seat)
  }

  var seat = state.seats.get(id) else panic("only a seat that exists is assigned")
  if seat.holder is not none { panic("only an empty seat is assigned") }
  if conflict(state, name, seat.skill, seat.slot) is some(found) { fail found }
  seat.holder = name
  seat.dropped_out = none
  state.seats.put(id, seat)
  proof loads_follow_seat(old state, state, id)
}

fn conflict(state: State, name: Text, skill: Name, slot: Slot) -> Conflict? {
  interviewer = state.interviewers.get(name) else return :not_an_interviewer
  if not interviewer.skills.has(skill) { return :not_qualified }
  if is_absent(state, name, slot) { return :absent }
  if seat_with_candidate(state, name, slot.candidate) is not none { return :same_candidate }
  if not seats_during(state, name, slot.start, slot.end).is_empty() { return :double_booked }
  if load(state, name, slot.week) >= interviewer.weekly_limit { return :over_limit }
  none
}

// Someone's seat in any of a candidate's interviews, if they have one.
pub fn seat_with_candidate(state: State, name: Text, candidate: Name) -> SeatId? {
  claim match result {
    some(id) =>
      state.seats.row(id) is some(seat) and seat.holder == name and seat.slot.candidate == candidate
    none => every id: SeatId {
      if state.seats.row(id) is some(seat) {
        seat.holder != name or seat.slot.candidate != candidate
      }
    }
  }

  ids = state.seats.all_with_key(it => it.holder_candidate, (name, candidate)).keys()
  ids.first()
}

pub fn has_fit_holder(state: State, id: SeatId) -> Bool {
  claim result == if state.seats.row(id) is some(seat) { state.fits_holder(seat) } else { true }

  seat = state.seats.get(id) else return true
  name = seat.holder else return true
  interviewer = state.interviewers.get(name) else return false
  interviewer.skills.has(seat.skill) and not is_absent(state, name, seat.slot)
}

pub fn is_absent(state: State, name: Str, slot: Slot) -> Bool {
  claim result == not state.is_present(name, slot)

  // An absence that overlaps the slot either ends soon after it, or is long.
  soon = slot.end + longest_short_absence
  has_long_absence(state, name, slot)
    or absences_ending(state, name, slot.start, soon).any(
      id => state.absences.get(id) is some(absence) and slot.overlaps(absence.start, absence.end)
    )
}

fn absences_ending(state: State, name: Str, after: Moment, through: Moment) -> List<Text> {
  claim every id in result { state.absences.row(id)?.interviewer == name }
  claim every id: Text {
    if state.absences.row(id) is some(absence)
        and absence.interviewer == name
        and after < absence.end <= through {
      result.has(id)
    }
  }

  state.absences.all_by(it => it.interviewer).after((name, after)).through((name, through)).keys()
}

// Whether a long absence of theirs overlaps the slot. It stops at the first that does.
fn has_long_absence(state: State, name: Str, slot: Slot) -> Bool {
  claim if result { not state.is_present(name, slot) }
  claim every id: Text {
    if state.absences.row(id) is some(absence)
        and absence.interviewer == name
        and absence.is_long()
        and slot.overlaps(absence.start, absence.end) {
      result
    }
  }

  not_over =
    state.absences.all_by(it => it.interviewer_if_long).under(name).after((name, slot.start))

  // The walk misses no absence that could overlap.
  prove every id: Text {
    if state.absences.row(id) is some(absence)
        and absence.interviewer == name
        and absence.is_long()
        and slot.start < absence.end {
      not_over.rows_left().has(id)
    }
  }

  for row in take not_over {
    invariant every id: Text {
      if state.absences.row(id) is some(absence)
          and absence.interviewer == name
          and absence.is_long()
          and slot.start < absence.end
          and absence.start < slot.end {
        _rest.rows_left().has(id)
      }
    }

    if row.read(absence => slot.overlaps(absence.start, absence.end)) { return true }
  }

  false
}

// Someone's seats that overlap a period.
pub fn seats_during(state: State, name: Str, start: Moment, end: Moment) -> List<SeatId> {
  claim every id in result {
    state.seats.row(id) is some(seat)
      and seat.holder == name
      and start < seat.slot.end
      and seat.slot.start < end
  }

  claim every id: SeatId {
    if state.seats.row(id) is some(seat)
        and seat.holder == name
        and start < seat.slot.end
        and seat.slot.start < end {
      result.has(id)
    }
  }

  nearby = state.seats
    .all_by(it => it.holder)
    .from((name, start - longest_interview))
    .before((name, end))
    .keys()
  prove every id in nearby { state.seats.row(id)?.holder == name }
  prove every id: SeatId {
    if state.seats.row(id) is some(seat)
        and seat.holder == name
        and start < seat.slot.end
        and seat.slot.start < end {
      nearby.has(id)
    }
  }

  nearby.filter(id => state.seats.get(id) is some(seat) and seat.slot.overlaps(start, end))
}

// How many interviews someone has in a week.
pub fn load(state: State, name: Text, week: Int) -> Int {
  claim result == min(state.load(name, week), 1 << 50)

  count = state.seats.count_by(it => it.holder_week, (name, week))
  spec indexed = state.seats.rows_with(it => it.holder_week, (name, week))
  prove every id: SeatId {
    identical(indexed.get(id), state.seats_in_week(name, week).get(id))
  }

  prove indexed == state.seats_in_week(name, week)
  count
}

pub fn is_within_limit(state: State, id: SeatId) -> Bool {
  claim result == if state.seats.row(id) is some(seat) { state.fits_limit(seat) } else { true }

  seat = state.seats.get(id) else return true
  name = seat.holder else return true
  interviewer = state.interviewers.get(name) else return false
  load(state, name, seat.slot.week) <= interviewer.weekly_limit
}

// Someone's seats in the interviews that haven't begun, soonest first.
pub fn upcoming_seats(state: State, name: Str, now: Moment) -> List<SeatId> {
  claim every id in result { state.holds_upcoming(name, id, now) }
  claim every id: SeatId {
    if state.seats.row(id) is some(seat) and seat.holder == name and now < seat.slot.start {
      result.has(id)
    }
  }

  state.seats.all_by(it => it.holder).under(name).after((name, now)).keys()
}

// Adds or changes an interviewer, who drops out of the seats that they no longer have the skill
// for. It fails if their limit is below their load in a week where they keep a seat that's to come.
pub fn save_interviewer(edit state: State, name: Name, interviewer: Interviewer, now: Moment) {
  claim state.only_empties_seats(old state, now) and state.adds_no_load(old state)
  claim state.interviewers.differs_only_at((old state).interviewers, name)
  claim state.interviewers.row(name) == interviewer
  claim if succeeds {
    every id: SeatId {
      if state.seats.row(id) is some(seat) and seat.holder == name and now < seat.slot.start {
        state.fits_limit(seat) and interviewer.skills.has(seat.skill)
      }
    }
  }

  claim if fails { not state.is_within_limits(now) }

  state.interviewers.put(name, interviewer)
  upcoming = upcoming_seats(state, name, now)
  for done, id in upcoming {
    invariant state.only_empties_seats(old state, now) and state.adds_no_load(old state)
    invariant every i in 0..done {
      state.seats.row(upcoming[i]) is some(seat)
        and (seat.holder is none or interviewer.skills.has(seat.skill))
    }

    if state.seats.get(id) is some(seat) and not interviewer.skills.has(seat.skill) {
      vacate(edit state, id)
    }
  }

  if not upcoming_seats(state, name, now).all(id => is_within_limit(state, id)) {
    fail Conflict.over_limit
  }
}

// Saves an absence, unless the same one is there already. Its interviewer drops out of each
// interview that it touches and that hasn't begun.
pub fn add_absence(edit state: State, id: Str, absence: Absence, now: Moment) {
  claim state.only_empties_seats(old state, now) and state.adds_no_load(old state)
  claim state.only_adds_absences_around_seats(old state, now)
  claim fails == ((old state).interviewers.row(absence.interviewer) is none)
  claim if succeeds {
    any saved: Text { state.absences.row(saved) == absence }
  }

  Absence { interviewer: name, start, end } = absence
  if not state.interviewers.has(name) { fail Conflict.not_an_interviewer }
  if state.absences.all_with_key(it => it.interviewer, (name, end)).values().has(absence) { return }

  state.absences.insert(id, absence)
  touched = seats_during(state, name, start, end)
  for done, seat_id in touched {
    invariant state.only_empties_seats(old state, now) and state.adds_no_load(old state)
    invariant every i in 0..done { not state.holds_upcoming(name, touched[i], now) }

    if state.seats.get(seat_id) is some(seat) and now < seat.slot.start {
      vacate(edit state, seat_id)
    }
  }
}

pub fn vacate(edit state: State, id: SeatId) {
  claim state.breaks_no_limit(old state) and state.adds_no_load(old state)

  _ = state.seats.update(id, seat => seat.dropped_out = seat.holder.take())
  proof loads_follow_seat(old state, state, id)
}
