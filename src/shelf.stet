// The checkpoints that one node keeps on its disk.
import ./link { PieceCount }
import ./pieces { Pieces }
import ./units { Seconds }

pub type JobId = Int

// The matchmaker numbers each placement of a job on a desktop, from 1 up.
pub type Attempt = Int

// A job's state after `progress` of work, as one attempt saved it. A calculation is the same
// wherever it runs, so the checkpoint with more progress is the newer one, whoever made it.
pub data Checkpoint { job: JobId, progress: Seconds, attempt: Attempt }

// The state that the user handed in.
pub fn Checkpoint.original(job: JobId) -> Checkpoint { Checkpoint { job, progress: 0, attempt: 0 } }

pub fn Checkpoint.supersedes(self, other: Checkpoint) -> Bool {
  @job == other.job and @progress > other.progress
}

pub type Shelf {
  pub readonly complete: List<Checkpoint>,
  pub readonly partial: Map<Checkpoint, Pieces> = Map(),
}

pub fn Shelf.new(take originals: List<Checkpoint>) -> Shelf { Shelf { complete: originals } }

// Returns true if this piece completed its checkpoint.
pub fn Shelf.store(edit self, checkpoint: Checkpoint, piece: Size, count: PieceCount) -> Bool {
  // Storing never touches a checkpoint that's already complete.
  claim @complete == if result { old @complete + [checkpoint] } else { old @complete }

  // A checkpoint is complete only once every other piece has arrived too.
  claim if result {
    if (old @partial).get(checkpoint) is some(had) {
      every at in 0..had.arrived.size { at == piece or had.arrived[at] }
    } else {
      count == 1
    }
  }

  // It waits for as many pieces as the first one said that there are.
  claim if @partial.get(checkpoint) is some(has) {
    has.arrived.size == ((old @partial).get(checkpoint)?.arrived.size else count)
  }

  // No piece counts as having arrived until it has.
  claim if @partial.get(checkpoint) is some(has) {
    every at in 0..has.arrived.size {
      if has.arrived[at] and at != piece {
        (old @partial).get(checkpoint) is some(had) and had.arrived.get(at) == true
      }
    }
  }

  if @complete.has(checkpoint) { return false }

  // An earlier attempt is over, so a save that it left unfinished would otherwise stay for good.
  if not @partial.has(checkpoint) {
    @partial.retain(
      (other, _) => other.job != checkpoint.job or other.attempt >= checkpoint.attempt
    )
  }

  edit pieces = @partial.get_or_insert_by(checkpoint, () => Pieces.new(count))
  pieces.mark(piece)
  if not pieces.is_complete() { return false }

  _ = @partial.swap_remove(checkpoint)
  @complete.push(checkpoint)
  true
}

// Frees the space of what `newest` replaces. Nothing else removes a complete checkpoint.
pub fn Shelf.discard_older_than(edit self, newest: Checkpoint) {
  claim every kept: Checkpoint {
    @complete.has(kept)
      == ((old @complete).has(kept)
        and (kept.job != newest.job or kept.progress >= newest.progress))
  }

  @complete.retain(checkpoint => not newest.supersedes(checkpoint))
  @partial.retain((checkpoint, _) => not newest.supersedes(checkpoint))
}
