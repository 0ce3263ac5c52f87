// What several routes send. Replies have their own types, so that a field that's added to a stored
// row isn't sent by accident.
import json { Json }
import ./chain { Chain, Reason, Status }
import ./schedule { SeatId, Slot }
import ./state { State }

pub const page_size = 200

pub data SeatView {
  interview: Text,
  seat: Int,
  skill: Text,
  candidate: Text,
  start: Moment,
  end: Moment,
}

pub SeatView is Json

pub fn SeatView.new(id: SeatId, slot: Slot, skill: Str) -> SeatView {
  SeatView {
    interview: id.0,
    seat: id.1,
    skill,
    candidate: slot.candidate,
    start: slot.start,
    end: slot.end,
  }
}

pub data MoveView { interviewer: Text, takes: SeatView, leaves: SeatView?, is_confirmed: Bool }
pub MoveView is Json

pub fn moves_of(chain: Chain) -> List<MoveView> {
  List.filled_by(chain.moves.size, position => {
    move = chain.moves[position]
    MoveView {
      interviewer: move.interviewer,
      takes: SeatView(move.seat, move.slot, move.skill),
      leaves: chain.moves.get(position + 1).map(next => SeatView(next.seat, next.slot, next.skill)),
      is_confirmed: chain.confirmed_by.has(move.interviewer),
    }
  })
}

// A chain `is_ready` when it's waiting only for a lead.
pub data ChainView {
  id: Text,
  status: Status,
  is_ready: Bool,
  is_pinned: Bool,
  ruled_out: Text?,
  moves: List<MoveView>,
}

pub ChainView is Json

pub fn ChainView.new(id: Str, chain: Chain) -> ChainView {
  is_ready = chain.status is :proposed and chain.unconfirmed_moves() == 0
  ChainView {
    id,
    status: chain.status,
    is_ready,
    is_pinned: chain.is_pinned,
    ruled_out: chain.ruled_out,
    moves: moves_of(chain),
  }
}

pub data UnfilledView { seat: SeatView, dropped_out: Text?, reason: Reason }
pub data PlanView { chains: List<ChainView>, unfilled: List<UnfilledView> }
pub PlanView is Json

// Both lists have the most urgent first.
pub fn PlanView.new(state: State, now: Moment) -> PlanView {
  var unfilled = List<UnfilledView>()
  for (id, reason) in state.unfilled.all().to_list() {
    seat = state.seats.get(id) else panic("canceling an interview plans again")
    if seat.slot.start <= now { continue }
    unfilled.push(UnfilledView {
      seat: SeatView(id, seat.slot, seat.skill),
      dropped_out: seat.dropped_out,
      reason,
    })
  }

  unfilled.sort_by(row => row.seat.start)
  PlanView { chains: state.proposed_chains().map(((id, chain)) => ChainView(id, chain)), unfilled }
}
