// The two ways that a guest moves its job's state, a piece at a time: a load and a save.
import ./link { PieceCount }
import ./pieces { Pieces }
import ./protocol { Address, Output, Piece }
import ./shelf { Checkpoint }
import ./units { Seconds }

// The pieces of one checkpoint that have reached a desktop so far, from whichever keepers.
pub data Load { checkpoint: Checkpoint, pieces: Pieces }

pub spec fn holds_piece(load: Load?, checkpoint: Checkpoint, index: Int) -> Bool {
  load is some(held) and held.checkpoint == checkpoint and held.pieces.arrived.get(index) == true
}

// A piece of another checkpoint doesn't count.
pub fn Load.receive(edit self, piece: Piece) {
  if piece.checkpoint == @checkpoint { @pieces.mark(piece.index) }
}

pub fn Load.fetch_next(edit self, host: Address, keeper: Address, edit output: Output) {
  output.send(host, keeper, :fetch(next_piece(@checkpoint, edit @pieces)))
}

// One keeper's copy of a save, with the pieces that it has confirmed.
pub data SaveCopy { keeper: Address, pieces: Pieces, started_at: Seconds }

pub type Save {
  pub readonly checkpoint: Checkpoint,
  pub readonly piece_count: PieceCount,
  pub readonly copies: List<SaveCopy> = [],
  pub readonly stays_with_matchmaker: Bool = false,
}
  // Each copy is of the whole state.
  claim every each in @copies { each.pieces.arrived.size == @piece_count }

  claim if @stays_with_matchmaker {
    every each in @copies { each.keeper is :matchmaker }
  }

// It has no copies until it's told where to go.
pub fn Save.new(checkpoint: Checkpoint, piece_count: PieceCount) -> Save {
  Save { checkpoint, piece_count }
}

// Saves to just these keepers. A copy that's already going to one of them carries on.
pub fn Save.aim_at(edit self, now: Seconds, keepers: [Address]) {
  if @stays_with_matchmaker { return }

  @copies.retain(each => keepers.has(each.keeper))
  for keeper in keepers {
    if @copies.any(each => each.keeper == keeper) { continue }
    @copies.push(SaveCopy { keeper, pieces: Pieces.new(@piece_count), started_at: now })
  }
}

// From now on it goes to the matchmaker alone, wherever it's aimed.
pub fn Save.hand_to_matchmaker(edit self, now: Seconds) {
  @aim_at(now, [:matchmaker])
  @stays_with_matchmaker = true
}

// Whether an unconfirmed copy has taken too long, while the save can still move.
pub fn Save.is_overdue(self, now: Seconds, overdue_after: Seconds) -> Bool {
  not @stays_with_matchmaker
    and @copies.any(
      each => not each.pieces.is_complete() and now - each.started_at >= overdue_after
    )
}

// An answer about another checkpoint, or from a node that's no longer a keeper, doesn't count.
pub fn Save.confirm(edit self, keeper: Address, piece: Piece) {
  if piece.checkpoint != @checkpoint { return }

  if edit @copies.first_where(each => each.keeper == keeper) is some(confirmed) {
    confirmed.pieces.mark(piece.index)
  }
}

pub fn Save.is_confirmed(self) -> Bool { @copies.all(each => each.pieces.is_complete()) }

// Sends one piece to each keeper that hasn't confirmed them all.
pub fn Save.send_next(edit self, host: Address, edit output: Output) {
  for edit each in @copies {
    if each.pieces.is_complete() { continue }
    output.send(host, each.keeper, :store(next_piece(@checkpoint, edit each.pieces)))
  }
}

fn next_piece(checkpoint: Checkpoint, edit pieces: Pieces) -> Piece {
  Piece { checkpoint, index: pieces.next_to_try(), count: pieces.arrived.size }
}
