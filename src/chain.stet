// A chain of swaps, as it's stored.
import ./schedule { Name, SeatId, Slot }

// `interviewer` takes `seat`. The slot and the skill are what they're being asked to agree to.
pub data Move { seat: SeatId, slot: Slot, skill: Name, interviewer: Name }

// A chain is `outdated` when the schedule has changed under it, its deadline has come, planning has
// replaced it, or it has given way to an ask.
pub type Status = proposed | committed | declined | withdrawn | outdated

// The first move fills an empty seat. Each later one fills the seat that the interviewer of the
// move before it gives up, and the last interviewer gives up nothing.
pub data Chain {
  moves: List<Move>,
  status: Status = :proposed,
  confirmed_by: List<Name> = [],
  ruled_out: Name? = none,  // whoever it was declined by, or withdrawn from
  is_pinned: Bool = false,  // whether a coordinator asked for its first interviewer by name
} where not moves.is_empty()

// A firm chain isn't rerouted, and doesn't give way to an ask for another seat. Until someone has
// confirmed it, an ask for its own seat can still replace it.
pub fn Chain.is_firm(self) -> Bool { @is_pinned or not @confirmed_by.is_empty() }

pub fn Chain.asks(self, name: Str) -> Bool { @moves.any(move => move.interviewer == name) }

pub fn Chain.unconfirmed_moves(self) -> Int {
  @moves.count(move => not @confirmed_by.has(move.interviewer))
}

// When the first of its interviews begins, after which it can't be committed.
pub fn Chain.deadline(self) -> Moment {
  claim every move in @moves { result <= move.slot.start }
  claim any move in @moves { result == move.slot.start }

  @moves.map(move => move.slot.start).min() else panic("a chain has a move")
}

// Why an empty seat has no chain.
pub type Reason = nobody_qualified | nobody_available | no_chain | search_cut_short
