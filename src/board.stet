// The planner's working copy of the schedule. People and seats are known by their positions in it.
//
// It also holds the chains that have been proposed. Any of them may be committed, in any order, or
// never, so a person counts as having both the seats that they hold and those they've been offered.
import ./chain { Move }
import ./schedule { Absence, Name, Seat, SeatId, Slot }
import ./state { State }

// Seats that started longer ago than this can't share a week with one that's to come. It isn't 7
// days, because a week is longer if the clocks go back in it. A real zone stays within a day of
// UTC, so that adds two days at most.
const look_back = 9 * 24h

// `person` takes `seat`. In a chain, they give up the seat of the next step, if there is one.
pub data Step { person: Size, seat: Size }

// A chain is known by its first seat, which is the empty one that it fills.
pub data Offer { chain: Size, seat: Size, adds_to_week: Bool }
pub type OfferPair = [Offer; 2]

// One of someone's absences, which are sorted by their ends. `earliest_start` is the first start of
// this one and all those after it.
pub data Away { end: Moment, earliest_start: Moment }

pub data Person {
  name: Text,
  weekly_limit: Int,
  absences: List<Away> = [],
  held: List<Size> = [],
  offers: List<Offer> = [],
}

// A locked seat can't be given up, because its interview has begun or a chain is using it.
pub data Place { id: SeatId, seat: Seat, is_locked: Bool, ruled_out: List<Size> }

// A seat's slot, with a number for its candidate. The search spends most of its time comparing
// these, so they're small, and are kept apart from the places.
pub data Span { start: Moment, end: Moment, week: Int, candidate: Size }

pub type Board {
  pub readonly people: List<Person> = [],
  pub readonly places: List<Place> = [],
  pub readonly chains: Map<Size, List<Step>> = Map(),
  spans: List<Span> = [],
  person_named: Map<Text, Size> = Map(),
  place_of: Map<SeatId, Size> = Map(),
  with_skill: Map<Text, List<Size>> = Map(),
}

pub fn Board.new(state: State, now: Moment) -> Board {
  var board = Board {}
  board.add_people(state)
  board.add_seats(state, now)
  board.add_absences(state, now)
  board
}

fn Board.add_people(edit self, state: State) {
  for (name, interviewer) in state.interviewers.all().to_list() {
    person = @people.size
    @person_named[name] = person
    @people.push(Person { name, weekly_limit: interviewer.weekly_limit })
    for skill in interviewer.skills { @with_skill.get_or_insert(skill, []).push_unique(person) }
  }
}

fn Board.add_seats(edit self, state: State, now: Moment) {
  var candidate_numbers = Map<Text, Size>()
  for (id, seat) in relevant_seats(state, now) {
    position = @places.size
    @place_of[id] = position
    @spans.push(span_of(seat.slot, edit candidate_numbers))
    if seat.holder is some(name) { @people[@find_person(name)].held.push(position) }
    ruled_out = @ruled_out_of(state, id.0)
    @places.push(Place { id, seat, is_locked: seat.slot.start <= now, ruled_out })
  }
}

// Candidates are numbered in the order that they're first seen.
fn span_of(slot: Slot, edit candidate_numbers: Map<Text, Size>) -> Span {
  next = candidate_numbers.size
  candidate = candidate_numbers.get_or_insert(slot.candidate, next)
  Span { start: slot.start, end: slot.end, week: slot.week, candidate }
}

// The people who declined an interview, or are withdrawn from it.
fn Board.ruled_out_of(self, state: State, interview: Str) -> List<Size> {
  keys = state.declines.keys_in(:under(interview)) + state.withdrawals.keys_in(:under(interview))
  keys.map(((_, name)) => @find_person(name))
}

fn Board.add_absences(edit self, state: State, now: Moment) {
  for absence in relevant_absences(state, @spans.filter(span => now < span.start), now) {
    away = Away { end: absence.end, earliest_start: absence.start }
    @people[@find_person(absence.interviewer)].absences.push(away)
  }

  for edit person in @people { set_earliest_starts(edit person.absences) }
}

fn set_earliest_starts(edit absences: [Away]) {
  for i in reverse 1..absences.size {
    absences[i - 1].earliest_start = min(absences[i - 1].earliest_start, absences[i].earliest_start)
  }
}

// The absences that overlap any of `upcoming`, by their ends. Planning never sees the others, so
// they can cost it neither work nor time. `upcoming` is sorted by start.
fn relevant_absences(state: State, upcoming: [Span], now: Moment) -> List<Absence> {
  var relevant = List<Absence>(), next = 0, latest_end: Moment? = none
  for absence in state.absences.all_by(it => it.end).after(now).values() {
    while upcoming.get(next) is some(span) and span.start < absence.end {
      latest_end = max(latest_end else span.end, span.end)
      next += 1
    }

    if latest_end is some(end) and absence.start < end { relevant.push(absence) }
  }

  relevant
}

// The recent and upcoming seats by their start, and then the older ones of upcoming candidates.
fn relevant_seats(state: State, now: Moment) -> List<(SeatId, Seat)> {
  var seats = state.seats.all_by(it => it.start).from(now - look_back).to_list()
  var candidates = Set<Text>()
  for (_, seat) in seats {
    if now < seat.slot.start { candidates.add(seat.slot.candidate) }
  }

  for candidate in candidates {
    older =
      state.seats.all_by(it => it.candidate).under(candidate).before((candidate, now - look_back))
    seats.append(older.to_list())
  }

  seats
}

fn Board.find_person(self, name: Str) -> Size {
  @person_named.get(name) else panic("interviewers are never removed")
}

// The empty seats that are still to come and have no chain, soonest first.
pub fn Board.waiting_seats(self) -> List<Size> {
  var waiting = List<Size>()
  for seat, place in @places {
    if place.seat.holder is none and not place.is_locked { waiting.push(seat) }
  }

  waiting
}

// Whoever dropped out of an empty seat.
pub fn Board.former_holder(self, seat: Size) -> Size? {
  @find_person(try @places[seat].seat.dropped_out)
}

pub fn Board.qualified_for(self, seat: Size) -> [Size] {
  @with_skill.get(@places[seat].seat.skill) else return []
}

pub inline fn Board.span(self, seat: Size) -> Span { @spans[seat] }

// Whether `person` could be asked to take an upcoming `seat`, leaving aside their other interviews.
pub inline fn Board.is_available(self, person: Size, seat: Size) -> Bool {
  span = @spans[seat]
  absences = @people[person].absences
  over = absences.partition_point(away => away.end <= span.start)
  is_absent = absences.get(over) is some(away) and away.earliest_start < span.end
  not is_absent and not @places[seat].ruled_out.has(person)
}

// What someone would have to give up to take a seat. `load` is their count for its week.
pub type Price = nothing(load: Int) | this_seat(Size) | any_seat_that_week | too_much

// The price for `person` to take `seat`, once the other `steps` of the same chain are made. This is
// the search's inner loop, so it makes few calls.
pub fn Board.price(self, person: Size, seat: Size, steps: [Step]) -> Price {
  (span, spans) = (@spans[seat], @spans[..])
  var load = 0, in_the_way: Size? = none
  for held in @people[person].held {
    if held == seat { return :too_much }
    if steps.size > 0 and steps.any(step => step.seat == held) { continue }
    other = spans[held]
    if clash(other, span) {
      if in_the_way is not none { return :too_much }
      in_the_way = held
    } else if other.week == span.week {
      load += 1
    }
  }

  for offer in @people[person].offers {
    other = spans[offer.seat]
    if clash(other, span) { return :too_much }
    if offer.adds_to_week and other.week == span.week { load += 1 }
  }

  for step in steps {
    if step.person != person { continue }
    other = spans[step.seat]
    if clash(other, span) { return :too_much }
    if other.week == span.week { load += 1 }
  }

  limit = @people[person].weekly_limit
  match in_the_way {
    some(held) if load < limit => :this_seat(held)
    none if load < limit => :nothing(load)
    none if load == limit => :any_seat_that_week
    else => :too_much
  }
}

// Each two of someone's offers that are all that keeps them from `seat`, where giving up just one
// wouldn't do. Either both clash with it, or one does and the other fills up their week.
pub fn Board.pairs_in_the_way(self, person: Size, seat: Size) -> List<OfferPair> {
  Person { weekly_limit, held, offers, .. } = @people[person]
  span = @span(seat)
  clashing = offers.filter(offer => clash(@span(offer.seat), span))
  if clashing.is_empty() or not @is_available(person, seat) { return [] }
  if held.any(other => clash(@span(other), span)) { return [] }

  in_week = offers.filter(offer => {
    offer.adds_to_week
      and @span(offer.seat).week == span.week
      and not clash(@span(offer.seat), span)
  })

  load = held.count(other => @span(other).week == span.week) + in_week.size
  match clashing {
    [first, second] if load < weekly_limit => [[first, second]]
    [only] if load == weekly_limit => in_week.map(other => [only, other])
    else => []
  }
}

// Whether one person can't have both.
inline fn clash(a: Span, b: Span) -> Bool {
  (a.start < b.end and b.start < a.end) or a.candidate == b.candidate
}

// Sets aside the seats and the room that a chain needs.
pub fn Board.hold(edit self, steps: [Step]) {
  require not steps.is_empty()

  chain = steps[0].seat
  for position, step in steps {
    offer = Offer { chain, seat: step.seat, adds_to_week: @adds_to_week(steps, position) }
    @people[step.person].offers.push(offer)
    @places[step.seat].is_locked = true
  }

  @chains[chain] = copy steps
}

// A step needs no room in its week if the chain also takes the person off a seat in that week.
fn Board.adds_to_week(self, steps: [Step], position: Size) -> Bool {
  (person, week) = (steps[position].person, @span(steps[position].seat).week)
  var gained = 0
  for i, step in steps {
    if step.person != person { continue }
    if i <= position and @span(step.seat).week == week { gained += 1 }
    if steps.get(i + 1) is some(next) and @span(next.seat).week == week { gained -= 1 }
  }

  gained > 0
}

// Undoes `hold`, and returns the chain's steps.
pub fn Board.release(edit self, chain: Size) -> List<Step> {
  steps = @chains.swap_remove(chain) else panic("only a chain that's held is released")
  for step in steps {
    @people[step.person].offers.retain(offer => offer.chain != chain)
    @places[step.seat].is_locked = false
  }

  steps
}

pub fn Board.moves_for(self, steps: [Step]) -> List<Move> {
  steps.map(step => {
    Place { id, seat, .. } = @places[step.seat]
    Move {
      seat: id,
      slot: seat.slot,
      skill: seat.skill,
      interviewer: Name(@people[step.person].name),
    }
  })
}

// The steps of a stored chain, or none if it no longer works beside the chains that are held.
pub fn Board.steps_for(self, moves: [Move]) -> List<Step>? {
  var steps = List<Step>(), holder: Name? = none
  for move in moves {
    seat = try @place_of.get(move.seat)
    place = @places[seat]
    is_as_offered = place.seat.slot == move.slot and place.seat.skill == move.skill
    if place.is_locked or place.seat.holder != holder or not is_as_offered { return none }
    steps.push(Step { person: @find_person(move.interviewer), seat })
    holder = move.interviewer
  }

  if @fits(steps) { steps } else { none }
}

// Whether everyone in a chain can make their move, beside the chains that are held.
pub fn Board.fits(self, steps: [Step]) -> Bool {
  steps.all(step => {
    @qualified_for(step.seat).has(step.person)
      and @is_available(step.person, step.seat)
      and @price(step.person, step.seat, steps.filter(other => other != step)) is :nothing(_)
  })
}

// The step in which `name` takes a seat that's waiting for a chain, if they have its skill.
pub fn Board.first_step(self, id: SeatId, name: Str) -> Step? {
  (seat, person) = (try @place_of.get(id), @find_person(name))
  is_waiting = @places[seat].seat.holder is none and not @places[seat].is_locked
  if is_waiting and @qualified_for(seat).has(person) { Step { person, seat } } else { none }
}
