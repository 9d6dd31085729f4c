// The order in which a host picks the keepers of a save: the vaults, in the file's order, and then
// the remaining desktops, from after the host and wrapping round.
import ./policy { DesktopId }

pub type SaveOrder {
  pub readonly is_vault: List<Bool>,  // One for each desktop.
  vaults: List<DesktopId>,            // So that no save has to search the room for them.
}

pub fn SaveOrder.new(is_vault: [Bool]) -> SaveOrder {
  var vaults = List<DesktopId>()
  for id, is_marked in is_vault {
    if is_marked { vaults.push(id) }
  }

  SaveOrder { is_vault: copy is_vault, vaults }
}

// There's a turn for each vault, and then one for each desktop on the way round the room.
pub fn SaveOrder.turns(self) -> Int { @vaults.size + @is_vault.size }

// This is none at the host, even if that's a vault, and at a vault that has already had its turn.
pub fn SaveOrder.peer_at(self, host: DesktopId, turn: Int) -> DesktopId? {
  require 0 <= host < @is_vault.size, 0 <= turn < @turns()

  if @vaults.get(turn) is some(vault) {
    return if vault == host { none } else { vault }
  }

  peer = (host + turn - @vaults.size) % @is_vault.size
  if peer == host or @is_vault[peer] { none } else { peer }
}
