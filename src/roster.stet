// What the matchmaker goes by when it picks keepers: how many a checkpoint needs, the order to ask
// the desktops in, and which of them are in touch.
import ./office { Copies }
import ./policy { DesktopId }
import ./protocol { Address }
import ./save_order { SaveOrder }
import ./units { Seconds }

pub type Roster {
  pub readonly copies: Copies,
  pub readonly save_order: SaveOrder,
  pub readonly lease_length: Seconds,  // A desktop that isn't heard from for as long is silent.
  pub readonly reported_at: List<Seconds?>,  // The date of each desktop's latest report.
}
  claim @reported_at.size == @save_order.is_vault.size

pub fn Roster.new(copies: Copies, save_order: SaveOrder, lease_length: Seconds) -> Roster {
  reported_at = List<Seconds?>.filled(save_order.is_vault.size, none)
  Roster { copies, save_order, lease_length, reported_at }
}

pub fn Roster.size(self) -> Size { @reported_at.size }

pub fn Roster.note_report(edit self, id: DesktopId, sent_at: Seconds) { @reported_at[id] = sent_at }

pub fn Roster.is_in_touch(self, now: Seconds, node: Address) -> Bool {
  match node {
    :matchmaker => true
    :desktop(id) => @reported_at[id] is some(time) and now - time < @lease_length
  }
}

// Whether this is a desktop that's in touch. Claims use this, so that they don't share a slip with
// `is_in_touch`.
pub spec fn Roster.has_fresh_report(self, now: Seconds, node: Address) -> Bool {
  node is :desktop(id) and @reported_at.get(id) is some(some(time)) and now - time < @lease_length
}

pub spec fn Roster.has_report_since(self, id: DesktopId, start: Seconds) -> Bool {
  @reported_at.get(id) is some(some(time)) and time >= start
}
