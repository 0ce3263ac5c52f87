// What each rule in `State.rules` asks of a change. They read only the rows that it edited and
// those next to them, and share with the routes only lookups that are proved to be exact.
//
// They're `inline` so that a route's proof can follow each row into them.
import zone
import ./chain { Chain }
import ./schedule { Seat, SeatId, Slot, week_of }
import ./staffing { has_fit_holder, is_absent, is_within_limit, seats_during, upcoming_seats }
import ./state { State }

// Interviews

pub inline fn keeps_times(before: State, after: State) -> Bool {
  after.seats.all_changes(before.seats, (_, old_row, new_row) => {
    old_row is not some(earlier)
      or new_row is not some(seat)
      or is_same_time(earlier.slot, seat.slot)
  })
}

fn is_same_time(a: Slot, b: Slot) -> Bool {
  a.start == b.start and a.end == b.end and a.week == b.week
}

pub inline fn keeps_candidates(before: State, after: State) -> Bool {
  after.seats.all_changes(before.seats, (id, old_row, new_row) => {
    old_row is not some(earlier)
      or new_row is not some(seat)
      or seat.slot.candidate == earlier.slot.candidate
      or (after.corrections.count(id.0) > before.corrections.count(id.0)
        and is_all_with(after, id.0, seat.slot.candidate))
  })
}

fn is_all_with(state: State, interview: Str, candidate: Str) -> Bool {
  state.seats.keys_in(:under(interview)).all(id => state.seats.get(id)?.slot.candidate == candidate)
}

pub inline fn corrects_only_names(before: State, after: State) -> Bool {
  corrects_nothing = after.corrections.has_none_since(before.corrections)
  corrects_nothing or after.seats.all_changes(before.seats, (_, old_row, new_row) => {
    old_row is some(earlier) and new_row is some(seat) and is_same_but_for_candidate(earlier, seat)
  })
}

fn is_same_but_for_candidate(a: Seat, b: Seat) -> Bool {
  is_same_time(a.slot, b.slot) and b == Seat { ..a, slot: b.slot }
}

// A seat is only added with a new interview, at the time of its first seat, and only removed with
// all of the others. In between it keeps its skill.
pub inline fn keeps_panels_whole(before: State, after: State) -> Bool {
  after.seats.all_changes(before.seats, (id, old_row, new_row) => match (old_row, new_row) {
    (none, some(seat)) =>
      before.seats.count_under(id.0) == 0 and after.seats.get((id.0, 0))?.slot == seat.slot
    (some(earlier), some(seat)) => seat.skill == earlier.skill
    (_, none) => after.seats.count_under(id.0) == 0
  })
}

// A seat keeps the week that it's booked with, which time_zones.stet checks again at each start.
pub inline fn books_right_weeks(before: State, after: State, time_zone: zone.Zone) -> Bool {
  after.seats.all_changes(before.seats, (_, old_row, new_row) => {
    old_row is not none
      or new_row is not some(seat)
      or seat.slot.week == week_of(seat.slot.start, time_zone)
  })
}

// An interview that has begun may still be booked or canceled, which `keeps_panels_whole` covers.
// It may also be corrected, which `keeps_candidates` does.
pub inline fn keeps_begun_panels(before: State, after: State, now: Moment) -> Bool {
  after.seats.all_changes(before.seats, (_, old_row, new_row) => {
    old_row is not some(earlier)
      or new_row is not some(seat)
      or now < earlier.slot.start
      or is_same_but_for_candidate(earlier, seat)
  })
}

pub inline fn keeps_seats_filled(before: State, after: State) -> Bool {
  after.seats.all_changes(before.seats, (_, old_row, new_row) => {
    new_row is not some(seat)
      or seat.holder is not none
      or old_row?.holder is not some(name)
      or has_dropped_out(after, name, seat)
  })
}

// Whether `name` lacks the seat's skill, or is absent for some of its time.
inline fn has_dropped_out(state: State, name: Str, seat: Seat) -> Bool {
  (state.interviewers.get(name) is some(it) and not it.skills.has(seat.skill))
    or is_absent(state, name, seat.slot)
}

// Interviewers

// A limit can be broken by giving someone a seat, or by lowering it. A week in which they have no
// interview to come doesn't hold it up.
pub inline fn keeps_limits(before: State, after: State, now: Moment) -> Bool {
  given_seats_fit = after.seats.all_changes(before.seats, (id, old_row, new_row) => {
    old_row?.holder == new_row?.holder or is_within_limit(after, id)
  })

  given_seats_fit and after.interviewers.all_changes(before.interviewers, (name, _, _) => {
    upcoming_seats(after, name, now).all(id => is_within_limit(after, id))
  })
}

// This can be broken by giving someone a seat, by taking a skill away, or by saving an absence.
// The last two don't reach an interview that has begun.
pub inline fn keeps_holders_fit(before: State, after: State, now: Moment) -> Bool {
  given_seats_fit = after.seats.all_changes(before.seats, (id, old_row, new_row) => {
    old_row?.holder == new_row?.holder or has_fit_holder(after, id)
  })

  skills_fit = after.interviewers.all_changes(before.interviewers, (name, _, new_row) => {
    upcoming_seats(after, name, now).all(id => {
      new_row is some(interviewer)
        and after.seats.get(id) is some(seat)
        and interviewer.skills.has(seat.skill)
    })
  })

  absences_fit = after.absences.all_changes(before.absences, (_, _, new_row) => {
    new_row is not some(absence)
      or seats_during(after, absence.interviewer, absence.start, absence.end)
        .all(id => after.seats.get(id) is some(seat) and seat.slot.start <= now)
  })

  given_seats_fit and skills_fit and absences_fit
}

pub inline fn keeps_accounts(before: State, after: State) -> Bool {
  after.interviewers.all_changes(before.interviewers, (_, old_row, new_row) => {
    old_row is none or old_row?.account == new_row?.account
  })
}

// Chains

pub inline fn keeps_terms(before: State, after: State) -> Bool {
  after.chains.all_changes(before.chains, (_, old_row, new_row) => {
    old_row is not some(earlier)
      or (earlier.status is :proposed and new_row?.moves == earlier.moves)
  })
}

// Unless the schedule changes, a firm chain is outdated only at its deadline, or by an ask for its
// own seat before anyone has confirmed it.
pub inline fn keeps_firm_chains(before: State, after: State, now: Moment) -> Bool {
  has_same_schedule = after.seats.all_changes(before.seats, (_, _, _) => false)
    and after.interviewers.all_changes(before.interviewers, (_, _, _) => false)
    and after.absences.all_changes(before.absences, (_, _, _) => false)

  not has_same_schedule or after.chains.all_changes(before.chains, (_, old_row, new_row) => {
    old_row is not some(chain)
      or not chain.is_firm()
      or new_row?.status != :outdated
      or chain.deadline() <= now
      or (chain.confirmed_by.is_empty() and adds_pinned_chain(before, after, chain.moves[0].seat))
  })
}

inline fn adds_pinned_chain(before: State, after: State, seat: SeatId) -> Bool {
  not after.chains.all_changes(before.chains, (_, old_row, new_row) => {
    not (old_row is none
      and new_row is some(chain)
      and chain.is_pinned
      and chain.moves[0].seat == seat)
  })
}

pub inline fn confirms_only_for(account: Str, before: State, after: State) -> Bool {
  after.chains.all_changes(before.chains, (_, old_row, new_row) => {
    new_row is not some(chain) or chain.confirmed_by.all(name => {
      (old_row is some(earlier) and earlier.confirmed_by.has(name))
        or before.interviewers.get(name)?.account == account
    })
  })
}

pub inline fn commits_nothing(before: State, after: State) -> Bool {
  after.chains.all_changes(before.chains, (_, _, new_row) => new_row?.status != :committed)
}

pub inline fn commits_whole(before: State, after: State) -> Bool {
  after.chains.all_changes(before.chains, (_, old_row, new_row) => {
    new_row is not some(chain)
      or chain.status is not :committed
      or (old_row?.confirmed_by == chain.confirmed_by
        and chain.moves.all(move => chain.confirmed_by.has(move.interviewer))
        and chain.moves.all(move => after.seats.get(move.seat)?.holder == move.interviewer))
  })
}

// Each seat has the time and the skill that its taker agreed to. The first was empty, and each
// other was held by the interviewer of the move before, so nobody is moved without being asked.
pub inline fn commits_as_offered(before: State, after: State) -> Bool {
  after.chains.all_changes(before.chains, (_, _, new_row) => {
    new_row is not some(chain) or chain.status is not :committed or finds_its_seats(before, chain)
  })
}

fn finds_its_seats(state: State, chain: Chain) -> Bool {
  every i, move in chain.moves {
    state.seats.get(move.seat) is some(seat)
      and seat.slot == move.slot
      and seat.skill == move.skill
      and seat.holder == if i == 0 { none } else { chain.moves[i - 1].interviewer }
  }
}

pub inline fn moves_by_chain(before: State, after: State) -> Bool {
  after.seats.all_changes(before.seats, (id, old_row, new_row) => {
    old_row is none
      or new_row?.holder is not some(name)
      or old_row?.holder == name
      or commits_move(before, after, id, name)
  })
}

// Whether this change commits a chain in which `name` takes that seat.
fn commits_move(before: State, after: State, seat: SeatId, name: Text) -> Bool {
  claim result == any id: Text {
    before.chains.row(id) is some(chain)
      and chain.status is :proposed
      and after.chains.row(id)?.status == :committed
      and chain.moves.any(move => move.seat == seat and move.interviewer == name)
  }

  before.chains.all_with_key(it => it.interviewer, name).keys().any(id => {
    after.chains.get(id)?.status == :committed
      and before.chains.get(id) is some(chain)
      and chain.moves.any(move => move.seat == seat and move.interviewer == name)
  })
}

// Declines and withdrawals

pub inline fn declines_only_for(account: Str, before: State, after: State) -> Bool {
  after.chains.all_changes(before.chains, (_, _, new_row) => {
    new_row is not some(chain)
      or chain.status is not :declined
      or (chain.ruled_out is some(name) and before.interviewers.get(name)?.account == account)
  })
}

// Whoever declines a chain is out of each interview that it offered them, until that's canceled.
pub inline fn remembers_declines(before: State, after: State) -> Bool {
  records_them = after.chains.all_changes(before.chains, (_, _, new_row) => {
    new_row is not some(chain)
      or chain.status is not :declined
      or (chain.ruled_out is some(name) and chain.moves.all(move => {
        move.interviewer != name or after.declines.has((move.seat.0, name))
      }))
  })

  records_them and after.declines.all_changes(before.declines, (key, _, new_row) => {
    new_row is not none or after.seats.count_under(key.0) == 0
  })
}

// The same goes for a withdrawal, which also ends if they're asked for by name.
pub inline fn remembers_withdrawals(before: State, after: State) -> Bool {
  records_them = after.chains.all_changes(before.chains, (_, _, new_row) => {
    new_row is not some(chain)
      or chain.status is not :withdrawn
      or (chain.ruled_out is some(name) and chain.moves.all(move => {
        move.interviewer != name or after.withdrawals.has((move.seat.0, name))
      }))
  })

  records_them and after.withdrawals.all_changes(before.withdrawals, (key, _, new_row) => {
    new_row is not none or after.seats.count_under(key.0) == 0 or is_asked_for(after, key.0, key.1)
  })
}

// Whether a pinned chain is proposed that starts by giving `name` a seat in that interview.
fn is_asked_for(state: State, interview: Text, name: Text) -> Bool {
  claim result == any id: Text {
    state.chains.row(id) is some(chain)
      and chain.status is :proposed
      and chain.is_pinned
      and chain.moves[0].seat.0 == interview
      and chain.moves[0].interviewer == name
  }

  state.chains.all_with_key(it => it.interviewer, name).keys().any(id => {
    state.chains.get(id) is some(chain)
      and chain.is_pinned
      and chain.moves[0].seat.0 == interview
      and chain.moves[0].interviewer == name
  })
}

// This can be broken by proposing a chain, or by ruling someone out while another still asks them.
pub inline fn offers_nothing_ruled_out(before: State, after: State) -> Bool {
  new_offers_fit = after.chains.all_changes(before.chains, (_, _, new_row) => {
    new_row is not some(chain)
      or chain.status is not :proposed
      or asks_nobody_ruled_out(after, chain)
  })

  declines_fit = after.declines.all_changes(before.declines, (key, _, new_row) => {
    new_row is none or has_only_allowed_offers(after, key.1)
  })

  withdrawals_fit = after.withdrawals.all_changes(before.withdrawals, (key, _, new_row) => {
    new_row is none or has_only_allowed_offers(after, key.1)
  })

  new_offers_fit and declines_fit and withdrawals_fit
}

fn has_only_allowed_offers(state: State, name: Str) -> Bool {
  state.chains
    .all_with_key(it => it.interviewer, name)
    .values()
    .all(chain => asks_nobody_ruled_out(state, chain))
}

fn asks_nobody_ruled_out(state: State, chain: Chain) -> Bool {
  not chain.moves.any(move => state.is_ruled_out(move.seat.0, move.interviewer))
}

pub inline fn seats_nobody_ruled_out(before: State, after: State) -> Bool {
  after.seats.all_changes(before.seats, (id, old_row, new_row) => {
    old_row is none
      or new_row?.holder is not some(name)
      or old_row?.holder == name
      or not (after.declines.has((id.0, name)) or after.withdrawals.has((id.0, name)))
  })
}
