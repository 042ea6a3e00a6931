// Finds a short list of masked addresses for a set of groups. Most numbers belong to no group, and
// an address is free to include those, which is what lets a few cover a ragged shape.
import ./bits
import ./packet { Address }

// The orders in which to try dropping a mask's bits, so that it grows as a square, along its row or
// up its column.
const growth_orders: [[u8; 16]; 3] = [
  [0, 8, 1, 9, 2, 10, 3, 11, 4, 12, 5, 13, 6, 14, 7, 15],
  [0, 1, 2, 3, 4, 5, 6, 7, 8, 9, 10, 11, 12, 13, 14, 15],
  [8, 9, 10, 11, 12, 13, 14, 15, 0, 1, 2, 3, 4, 5, 6, 7],
]

// A set of numbers, with a word for each 64 of them.
const word_count = 1 << 10
type Numbers = [u64; word_count]

fn numbers_of(groups: [u16]) -> Numbers {
  var numbers = [u64(0); word_count]
  for group in groups { numbers[group / 64] |= u64(1) << (group % 64) }
  numbers
}

// `open` has the wanted numbers that no chosen address includes yet.
type Chart { barred: Numbers, open: Numbers }

// No group may be in both lists.
pub fn cover(wanted: [u16], others: [u16]) -> List<Address> {
  if others.is_empty() and not wanted.is_empty() { return [packet.everyone] }

  all_wanted = numbers_of(wanted)
  var chart = Chart { barred: numbers_of(others), open: all_wanted }, chosen = List<Address>()
  for group in wanted {
    if (chart.open[group / 64] >> (group % 64)) & 1 == 0 { continue }
    grown = growth_orders.map(order => chart.grow(group, order))
    best = grown.max_by(address => chart.gain(address)) else panic("there are three")
    included = bits_in(best)
    for word in words_in(best) { chart.open[word] &= ~included }
    chosen.push(best)
  }

  without_needless(chosen, all_wanted)
}

// Later addresses may have made an earlier one needless.
fn without_needless(chosen: [Address], wanted: Numbers) -> List<Address> {
  var covers = List.filled(1 << 16, u16(0)), needed = List<Address>()
  for address in chosen {
    each_among(address, wanted, number => { covers[number] += 1 })
  }

  for address in chosen {
    var is_needed = false
    each_among(address, wanted, number => { is_needed = is_needed | (covers[number] == 1) })
    if is_needed {
      needed.push(address)
    } else {
      each_among(address, wanted, number => { covers[number] -= 1 })
    }
  }

  needed
}

// Starts from one group, and doubles its address wherever that takes in no barred group.
fn Chart.grow(self, group: u16, order: [u8; 16]) -> Address {
  var address = Address { group, mask: 0xffff }
  for position in order {
    bit = u16(1) << position
    twin = Address { group: address.group ^ bit, mask: address.mask }
    included = bits_in(twin)
    if not words_in(twin).any(word => @barred[word] & included != 0) {
      address = Address { group: address.group & ~bit, mask: address.mask & ~bit }
    }
  }

  address
}

fn Chart.gain(self, address: Address) -> Int {
  var gain = 0
  included = bits_in(address)
  for word in words_in(address) { gain += (@open[word] & included).count_ones() }
  gain
}

fn each_among(address: Address, numbers: Numbers, visit: fn(Int)) {
  included = bits_in(address)
  for word in words_in(address) {
    for bit in bits.of(numbers[word] & included) { visit(Int(word) * 64 + bit) }
  }
}

// An address includes the same bits of each word that it includes any of.
fn bits_in(address: Address) -> u64 {
  var included = u64(1) << (address.group % 64)
  for position in 0..6 {
    if (address.mask >> position) & 1 == 0 { included |= included << (1 << position) }
  }

  included
}

fn words_in(address: Address) -> Members {
  members(Address { group: address.group / 64, mask: (address.mask / 64) | ~u16(word_count - 1) })
}

// Counts through every setting of the bits that an address's mask leaves free.
type Members { address: Address, free_bits: u16 = 0, is_done: Bool = false }

fn members(address: Address) -> Members { Members { address } }

Members is Iterator {
  fn next(edit self) -> u16? {
    if @is_done { return none }
    number = @address.group | @free_bits
    @free_bits = ((@free_bits | @address.mask) +% 1) & ~@address.mask
    @is_done = @free_bits == 0
    number
  }
}
