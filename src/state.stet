// The stored data, and the rules that every change to it has to follow.
part state_specs

import error
import settings
import zone
import server/saved_state { Tx }
import server/store
import ./access { Role }
import ./chain { Chain, Reason }
import ./correcting { Corrections }
import ./rules
import ./schedule { Absence, Interviewer, Seat, SeatId }

// Planning reads all of these in one change, which has about a second. test/largest.stet tries
// them.
pub const max_interviewers = 1_000
pub const max_upcoming_seats = 10_000
pub const max_current_absences = 10_000

pub data InterviewerIndexes { account: store.Index<Text> }

pub InterviewerIndexes is store.Indexes<Text, Interviewer> {
  fn add_keys(edit self, _name: Text, interviewer: Interviewer) {
    @account.add_unique(interviewer.account)
  }
}

pub data SeatIndexes {
  start: store.Index<Moment>,
  candidate: store.Index<(Text, Moment)>,
  holder: store.Index<(Text, Moment)>,
  holder_week: store.Index<(Text, Int)>,
  holder_candidate: store.Index<(Text, Text)>,
}

pub SeatIndexes is store.Indexes<SeatId, Seat> {
  fn add_keys(edit self, _id: SeatId, seat: Seat) {
    @start.add(seat.slot.start)
    @candidate.add((seat.slot.candidate, seat.slot.start))
    if seat.holder is some(name) {
      @holder.add((name, seat.slot.start))
      @holder_week.add((name, seat.slot.week))
      @holder_candidate.add((name, seat.slot.candidate))
    }
  }
}

pub data AbsenceIndexes {
  end: store.Index<Moment>,
  interviewer: store.Index<(Text, Moment)>,
  interviewer_if_long: store.Index<(Text, Moment)>,
}

pub AbsenceIndexes is store.Indexes<Text, Absence> {
  fn add_keys(edit self, _id: Text, absence: Absence) {
    @end.add(absence.end)
    @interviewer.add((absence.interviewer, absence.end))
    if absence.is_long() { @interviewer_if_long.add((absence.interviewer, absence.end)) }
  }
}

// Only proposed chains are in these.
pub data ChainIndexes { deadline: store.Due, interviewer: store.Index<Text> }

pub ChainIndexes is store.Indexes<Text, Chain> {
  fn add_keys(edit self, _id: Text, chain: Chain) {
    claim every name: Text {
      @interviewer.has(name)
        == ((old @interviewer).has(name)
          or (chain.status is :proposed and chain.moves.any(move => move.interviewer == name)))
    }

    if chain.status is not :proposed { return }
    @deadline.add(chain.deadline())
    for move in chain.moves { @interviewer.add(move.interviewer) }
  }
}

pub type State {
  pub interviewers: store.Table<Text, Interviewer, store.InMemory, InterviewerIndexes> =
    store.Table(),
  pub seats: store.Table<SeatId, Seat, store.InMemory, SeatIndexes> = store.Table(),
  pub absences: store.Table<Text, Absence, store.InMemory, AbsenceIndexes> = store.Table(),
  pub chains: store.Table<Text, Chain, store.InMemory, ChainIndexes> = store.Table(),
  pub unfilled: store.Table<SeatId, Reason> = store.Table(),  // as of the latest planning

  // When someone declined an interview or was withdrawn from it, by its id and their name.
  pub declines: store.Table<(Text, Text), Moment> = store.Table(),
  pub withdrawals: store.Table<(Text, Text), Moment> = store.Table(),

  pub corrections: Corrections = Corrections(),
}

// Earlier builds kept both kinds in "ruled_out", so their withdrawals count as declines.
pub State is store.Tables { declines as "ruled_out" }

pub fn State.is_ruled_out(self, interview: Str, name: Str) -> Bool {
  @declines.has((interview, name)) or @withdrawals.has((interview, name))
}

// The name of the interviewer whom an account answers for, if there is one.
pub fn State.interviewer_of(self, account: Str) -> Text? {
  (name, _) = try @interviewers.find(it => it.account, account)
  name
}

// Call this after adding seats or absences, and before planning for them.
pub fn State.check_room(self, now: Moment) {
  if @seats.all_by(it => it.start).after(now).count() > max_upcoming_seats {
    fail error.conflict(
      "the service holds at most {max_upcoming_seats} upcoming seats",
      code: "full",
    )
  }

  if @absences.all_by(it => it.end).after(now).count() > max_current_absences {
    fail error.conflict(
      "the service holds at most {max_current_absences} absences that aren't over",
      code: "full",
    )
  }
}

// The chains that may still be committed, most urgent first.
pub fn State.proposed_chains(self) -> List<(Text, Chain)> {
  @chains.all_by(it => it.deadline.index).to_list()
}

pub const database = saved_state.Database<State>.new()

pub State is saved_state.Stored {
  keeps_members = true

  fn rules(before: State, after: State, edit tx: Tx) {
    // A new table won't compile until it's listed here. Give it a rule in rules.stet.
    State {
      interviewers,
      seats: _,
      absences: _,
      chains: _,
      unfilled: _,
      declines: _,
      withdrawals: _,
      corrections: _,
    } = after

    time_zone = settings.Given<zone.Zone>.get()
    check_interviews(before, after, edit tx, time_zone)
    check_interviewers(before, after, edit tx)
    check_chains(before, after, edit tx)
    check_declines_and_withdrawals(before, after, edit tx)

    tx.guard_rule(
      "there's room for every interviewer",
      interviewers.size() <= max_interviewers,
      message: "The service holds at most 1,000 interviewers.",
    )

    // These are proved of every change, so they aren't tested as the server runs.
    if not tx.skips_proof {
      proved require if before.has_no_clashes() { after.has_no_clashes() }
      proved require if before.has_no_candidate_clashes() { after.has_no_candidate_clashes() }
      proved require if before.has_one_candidate_each() { after.has_one_candidate_each() }
      proved require if before.has_right_weeks(time_zone, tx.now) {
        after.has_right_weeks(time_zone, tx.now)
      }

      proved require if before.is_within_limits(tx.now) { after.is_within_limits(tx.now) }
      proved require if before.has_fit_holders(tx.now) { after.has_fit_holders(tx.now) }
    }
  }
}

// These follow the groups in rules.stet, and are `inline` so that a route's proof sees each rule.
// `keeps_rule` tests a rule on every write and is also proved. `guard_rule` only tests it.

inline fn check_interviews(before: State, after: State, edit tx: Tx, time_zone: zone.Zone) {
  kept_times =
    tx.keeps_rule("a candidate's interview time never changes", rules.keeps_times(before, after))
  proved require kept_times

  kept_candidates = tx.keeps_rule(
    "only a correction changes a candidate, and for the whole panel",
    rules.keeps_candidates(before, after),
  )
  proved require kept_candidates

  kept_to_names = tx.keeps_rule(
    "a correction changes nothing about any seat but its candidate",
    rules.corrects_only_names(before, after),
  )
  proved require kept_to_names

  kept_panels = tx.keeps_rule(
    "an interview keeps the seats that it was booked with",
    rules.keeps_panels_whole(before, after),
  )
  proved require kept_panels

  kept_weeks = tx.keeps_rule(
    "an interview counts in the week that it starts",
    rules.books_right_weeks(before, after, time_zone),
  )
  proved require kept_weeks

  kept_begun_panels = tx.keeps_rule(
    "an interview that has begun keeps its panel",
    rules.keeps_begun_panels(before, after, tx.now),
  )
  proved require kept_begun_panels

  kept_seats_filled = tx.keeps_rule(
    "a seat that's properly filled is never emptied",
    rules.keeps_seats_filled(before, after),
  )
  proved require kept_seats_filled
}

inline fn check_interviewers(before: State, after: State, edit tx: Tx) {
  kept_limits = tx.keeps_rule(
    "nobody is put over their weekly limit",
    rules.keeps_limits(before, after, tx.now),
  )
  proved require kept_limits

  kept_holders_fit = tx.keeps_rule(
    "nobody has a seat that they aren't qualified for, or are absent for",
    rules.keeps_holders_fit(before, after, tx.now),
  )
  proved require kept_holders_fit

  tx.guard_rule("an interviewer stays with their own account", rules.keeps_accounts(before, after))
}

inline fn check_chains(before: State, after: State, edit tx: Tx) {
  kept_terms = tx.keeps_rule(
    "a chain's moves never change, and nor does a chain that has ended",
    rules.keeps_terms(before, after),
  )
  proved require kept_terms

  tx.guard_rule(
    "a firm chain doesn't give way to another seat's",
    rules.keeps_firm_chains(before, after, tx.now),
  )

  kept_own_confirmations = tx.keeps_rule(
    "nobody confirms for someone else",
    rules.confirms_only_for(tx.user_id, before, after),
  )
  proved require kept_own_confirmations

  tx.guard_rule(
    "only a lead commits a chain",
    tx.role >= Role.lead.rank or rules.commits_nothing(before, after),
  )

  kept_chains_whole = tx.keeps_rule(
    "a chain is committed whole, once it's confirmed",
    rules.commits_whole(before, after),
  )
  proved require kept_chains_whole

  kept_to_offers =
    tx.keeps_rule("a chain is committed as it was offered", rules.commits_as_offered(before, after))
  proved require kept_to_offers

  kept_moves_to_chains = tx.keeps_rule(
    "a booked seat goes to someone else only by a chain",
    rules.moves_by_chain(before, after),
  )
  proved require kept_moves_to_chains
}

inline fn check_declines_and_withdrawals(before: State, after: State, edit tx: Tx) {
  kept_own_declines = tx.keeps_rule(
    "nobody declines for someone else",
    rules.declines_only_for(tx.user_id, before, after),
  )
  proved require kept_own_declines

  kept_declines = tx.keeps_rule(
    "a decline is remembered until its interview is canceled",
    rules.remembers_declines(before, after),
  )
  proved require kept_declines

  kept_withdrawals = tx.keeps_rule(
    "a withdrawal ends only with a cancellation, or an ask for that person",
    rules.remembers_withdrawals(before, after),
  )
  proved require kept_withdrawals

  tx.guard_rule(
    "nobody is offered an interview that they're ruled out of",
    rules.offers_nothing_ruled_out(before, after),
  )

  kept_out = tx.keeps_rule(
    "nobody is moved into an interview that they're ruled out of",
    rules.seats_nobody_ruled_out(before, after),
  )
  proved require kept_out
}
