// `room` has a v for each vault, and a dot for each other desktop.
fn order_of(room: Str, host: DesktopId) -> List<DesktopId> {
  order = SaveOrder.new(room.bytes.map(mark => mark == 'v'))
  List.filled_by(order.turns(), turn => order.desktop_at(host, turn)).filter_map(id => id)
}

test order_of {
  ".....", 2 => [3, 4, 0, 1]
  ".v..v", 2 => [1, 4, 3, 0]
  "v..v.", 4 => [0, 3, 1, 2]
  "v.v.v", 2 => [0, 4, 3, 1]
  "..v..", 2 => [3, 4, 0, 1]
  "vvvv", 2  => [0, 1, 3]
  "v", 0     => []
}
