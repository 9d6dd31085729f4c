// The order in which a host picks the keepers of a save: the vaults, in the file's order, and then
// the remaining desktops, from after the host and wrapping round.
import ./policy { DesktopId }

pub type SaveOrder {
  pub readonly is_vault: List<Bool>,  // One for each desktop.
  vaults: List<DesktopId>,            // So that no save has to search the room for them.
}
  // The list has just the vaults, in the file's order.
  claim every id in @vaults { @is_vault.get(id) == true }
  claim every id, is_marked in @is_vault { not is_marked or @vaults.has(id) }
  claim every later in 0..@vaults.size {
    every earlier in 0..later { @vaults[earlier] < @vaults[later] }
  }

// A host prefers the desktop with the lower rank.
pub spec fn SaveOrder.rank(self, host: DesktopId, id: DesktopId) -> Int {
  if @is_vault.get(id) == true { return id }
  if id > host { @is_vault.size + id } else { 2 * @is_vault.size + id }
}

// The rank of whichever desktop has this turn.
pub spec fn SaveOrder.rank_at(self, host: DesktopId, turn: Int) -> Int {
  @vaults.get(turn) else (@is_vault.size + host + turn - @vaults.size)
}

pub fn SaveOrder.new(is_vault: [Bool]) -> SaveOrder {
  claim result.is_vault == is_vault

  var vaults = List<DesktopId>()
  for id, is_marked in is_vault {
    if is_marked { vaults.push(id) }
  }

  SaveOrder { is_vault: copy is_vault, vaults }
}

// There's a turn for each vault, and then one for each desktop on the way round the room.
pub fn SaveOrder.turns(self) -> Int { @vaults.size + @is_vault.size }

// This is none at the host, even if that's a vault, and at a vault that has already had its turn.
pub fn SaveOrder.desktop_at(self, host: DesktopId, turn: Int) -> DesktopId? {
  require 0 <= host < @is_vault.size, 0 <= turn < @turns()

  // The turns go through the ranks in order, and miss no desktop but the host.
  claim if result is some(id) {
    0 <= id < @is_vault.size and id != host and @rank(host, id) == @rank_at(host, turn)
  }

  claim every id in 0..@is_vault.size {
    if id != host and @rank_at(host, turn) <= @rank(host, id) < @rank_at(host, turn + 1) {
      result == id
    }
  }

  if @vaults.get(turn) is some(vault) {
    return if vault == host { none } else { vault }
  }

  id = (host + turn - @vaults.size) % @is_vault.size
  if id == host or @is_vault[id] { none } else { id }
}
