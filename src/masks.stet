// Finds a short list of masked addresses for a set of groups. Most numbers belong to no group, and
// an address is free to include those, which is what lets a few cover a ragged shape.
import ./packet { Address }

// The orders in which to try dropping a mask's bits, so that it grows as a square, along its row or
// up its column.
const growth_orders: [[u8; 16]; 3] = [
  [0, 8, 1, 9, 2, 10, 3, 11, 4, 12, 5, 13, 6, 14, 7, 15],
  [0, 1, 2, 3, 4, 5, 6, 7, 8, 9, 10, 11, 12, 13, 14, 15],
  [8, 9, 10, 11, 12, 13, 14, 15, 0, 1, 2, 3, 4, 5, 6, 7],
]

type Role = unused | barred | wanted

// What each of the 65,536 numbers is, and how many of the chosen addresses include it.
type Chart { roles: List<Role>, covers: List<u16> }

// No group may be in both lists.
pub fn cover(wanted: [u16], others: [u16]) -> List<Address> {
  if others.is_empty() and not wanted.is_empty() { return [packet.everyone] }

  var chart = Chart { roles: List.filled(1 << 16, Role.unused), covers: List.filled(1 << 16, 0) }
  for group in others { chart.roles[group] = :barred }
  for group in wanted { chart.roles[group] = :wanted }

  var chosen = List<Address>()
  for group in wanted {
    if chart.covers[group] > 0 { continue }
    grown = growth_orders.map(order => chart.grow(group, order))
    best = grown.max_by(address => chart.gain(address)) else panic("there are three")
    for number in members(best) { chart.covers[number] += 1 }
    chosen.push(best)
  }

  // Later addresses may have made an earlier one needless.
  var needed = List<Address>()
  for address in chosen {
    if members(address)
        .any(number => chart.roles[number] is :wanted and chart.covers[number] == 1) {
      needed.push(address)
    } else {
      for number in members(address) { chart.covers[number] -= 1 }
    }
  }

  needed
}

// Starts from one group, and doubles its address wherever that takes in no barred group.
fn Chart.grow(self, group: u16, order: [u8; 16]) -> Address {
  var address = Address { group, mask: 0xffff }
  for position in order {
    bit = u16(1) << position
    twin = Address { group: address.group ^ bit, mask: address.mask }
    if not members(twin).any(number => @roles[number] is :barred) {
      address = Address { group: address.group & ~bit, mask: address.mask & ~bit }
    }
  }

  address
}

fn Chart.gain(self, address: Address) -> Int {
  var gain = 0
  for number in members(address) {
    gain += Int((@roles[number] is :wanted) & (@covers[number] == 0))
  }

  gain
}

// Counts through every setting of the bits that an address's mask leaves free.
type Members { address: Address, free_bits: u16 = 0, is_done: Bool = false }

fn members(address: Address) -> Members { Members { address } }

Members is Iterator {
  fn next(edit self) -> u16? {
    if @is_done { return none }
    number = @address.group | @free_bits
    @free_bits = ((@free_bits | @address.mask) +% 1) & ~@address.mask
    @is_done = @free_bits == 0
    number
  }
}
