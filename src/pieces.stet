// Which pieces of one saved state have got across. They may come in any order, and more than once.
import ./link { PieceCount }

pub type Pieces { pub readonly arrived: List<Bool>, missing: Int, cursor: Size = 0 }
  claim @missing == @arrived.count(has_arrived => not has_arrived)

pub fn Pieces.new(count: PieceCount) -> Pieces {
  claim result.arrived.size == count
  claim every has_arrived in result.arrived { not has_arrived }

  Pieces { arrived: List.filled(count, false), missing: count }
}

pub fn Pieces.mark(edit self, piece: Size) {
  require piece < @arrived.size
  claim @arrived.size == (old @arrived).size
  claim every at in 0..@arrived.size { @arrived[at] == (at == piece or (old @arrived)[at]) }

  if @arrived[piece] { return }
  @arrived[piece] = true
  @missing -= 1
}

pub fn Pieces.is_complete(self) -> Bool {
  claim result == every has_arrived in @arrived { has_arrived }

  @missing == 0
}

// Goes round the missing pieces in turn, so one that was lost is tried again on the next lap.
pub fn Pieces.next_to_try(edit self) -> Size {
  require @missing > 0

  loop {
    piece = @cursor
    @cursor = (piece + 1) % @arrived.size
    if not @arrived[piece] { return piece }
  }
}
