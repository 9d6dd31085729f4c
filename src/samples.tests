// Values that several modules' tests start from.
import ./policy { SavePlan }
import ./protocol { Destinations, Offer, Orders }
import ./shelf { Checkpoint }

// How long a lease lasts on a perfect network. A desktop that isn't heard from for as long is
// silent.
pub const lease = 122

// Offers a job of 10 seconds in 2 pieces, to be saved on desktop 1 after each 4 seconds of work.
pub const first_orders = Orders {
  offer: Offer {
    attempt: 1,
    job: 0,
    work: 10,
    pieces: 2,
    load_time: 4,
    overdue_after: 20,
    idle_since: 0,
    expected_until: 50,
  },
  newest: Checkpoint { job: 0, progress: 0, attempt: 0 },
  load_from: :matchmaker,
  save_to: Destinations { fresh: [:desktop(1)] },
  plan: SavePlan { interval: 4, last_save: none },
  lease_until: 100,
}
