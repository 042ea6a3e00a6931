// Finds a short list of masked addresses for a set of groups. Most numbers belong to no group, and
// an address is free to include those, which is what lets a few cover a ragged shape.
import ./bits
import ./packet { Address }

// The orders in which to try dropping a mask's bits, so that it grows as a square, along its row or
// up its column.
const growth_orders: [[u8; 16]; 3] = [
  [0, 8, 1, 9, 2, 10, 3, 11, 4, 12, 5, 13, 6, 14, 7, 15],
  [0, 1, 2, 3, 4, 5, 6, 7, 8, 9, 10, 11, 12, 13, 14, 15],
  [8, 9, 10, 11, 12, 13, 14, 15, 0, 1, 2, 3, 4, 5, 6, 7],
]

// A set of numbers, with a word for each 64 of them.
const word_count = 1 << 10
type Numbers = [u64; word_count]

spec fn has_number(numbers: Numbers, number: u16) -> Bool {
  has_bit(numbers[number / 64], number % 64)
}

// Like `Address.includes`, but 0 is a number like any other here.
spec fn fits(address: Address, number: u16) -> Bool { number & address.mask == address.group }

// Its group has none of the bits that its mask leaves free.
spec fn is_tidy(address: Address) -> Bool { fits(address, address.group) }

spec fn avoids(address: Address, numbers: Numbers) -> Bool {
  every number: u16 { not (fits(address, number) and has_number(numbers, number)) }
}

fn numbers_of(groups: [u16]) -> Numbers {
  claim every number: u16 { has_number(result, number) == groups.has(number) }

  var numbers = [u64(0); word_count]
  for group in groups { numbers[group / 64] |= u64(1) << (group % 64) }

  numbers
}

// `open` has the wanted numbers that no chosen address includes yet.
type Chart { barred: Numbers, open: Numbers }

pub fn cover(wanted: [u16], others: [u16]) -> List<Address> {
  proved require every group in wanted { group != packet.untaught and not others.has(group) }

  // The addresses take in every wanted group, and none of the others.
  claim every group in wanted {
    any address in result { address.includes(group) }
  }

  claim every address in result {
    every group in others { not address.includes(group) }
  }

  if others.is_empty() and not wanted.is_empty() { return [packet.everyone] }

  all_wanted = numbers_of(wanted)
  var chart = Chart { barred: numbers_of(others), open: all_wanted }, chosen = List<Address>()
  for done, group in wanted {
    invariant every address in chosen { is_tidy(address) and avoids(address, chart.barred) }
    invariant every each in wanted[..done] { not has_number(chart.open, each) }
    invariant every each in wanted {
      has_number(chart.open, each) or any address in chosen { fits(address, each) }
    }

    if (chart.open[group / 64] >> (group % 64)) & 1 == 0 { continue }
    best = chart.best_from(group)
    remove(edit chart.open, best)
    chosen.push(best)
  }

  without_needless(chosen, all_wanted)
}

fn remove(edit numbers: Numbers, address: Address) {
  proved require is_tidy(address)
  claim every number: u16 {
    has_number(numbers, number) == (has_number(old numbers, number) and not fits(address, number))
  }

  included = bits_in(address)
  for word in words_in(address) {
    invariant every at in 0..word_count {
      is_done = has_word(address, u16(at)) and not _rest.has(u16(at))
      numbers[at] == if is_done { (old numbers)[at] & ~included } else { (old numbers)[at] }
    }

    numbers[word] &= ~included
  }

  proof fits_by_parts(address, included)
}

spec fn count_fits(addresses: [Address], number: u16) -> Int {
  addresses.count(address => fits(address, number))
}

// Later addresses may have made an earlier one needless.
fn without_needless(chosen: [Address], wanted: Numbers) -> List<Address> {
  proved require every address in chosen { is_tidy(address) }
  claim every address in result { chosen.has(address) }
  claim every number: u16 {
    if has_number(wanted, number) and (any address in chosen { fits(address, number) }) {
      any address in result { fits(address, number) }
    }
  }

  var covers = List.filled(1 << 16, u16(0)), needed = List<Address>(), numbers = List<u16>()
  for done, address in chosen {
    invariant every number: u16 {
      if has_number(wanted, number) { covers[number] == count_fits(chosen[..done], number) }
    }

    list_among(address, wanted, edit numbers)
    add_to_each(edit covers, numbers, 1)
  }

  for done, address in chosen {
    invariant every number: u16 {
      if has_number(wanted, number) {
        covers[number] == count_fits(needed, number) + count_fits(chosen[done..], number)
          and (covers[number] > 0 or count_fits(chosen, number) == 0)
      }
    }

    list_among(address, wanted, edit numbers)
    if numbers.any(number => covers[number] == 1) {
      needed.push(address)
    } else {
      add_to_each(edit covers, numbers, -1)
    }
  }

  needed
}

inline fn add_to_each(edit counts: [u16], numbers: [u16], change: Int) {
  proved require numbers.all_distinct(number => number) and counts.size == 1 << 16
  claim every number: u16 {
    counts[number] == (old counts)[number] + if numbers.has(number) { change } else { 0 }
  }

  for number in numbers { counts[number] = u16(counts[number] + change) }
}

// Returns the address around a group that includes the most open numbers.
fn Chart.best_from(self, group: u16) -> Address {
  proved require not has_number(@barred, group)
  claim is_tidy(result) and fits(result, group) and avoids(result, @barred)

  grown = growth_orders.map(order => @grow(group, order))
  grown.max_by(address => @gain(address)) else panic("there are three")
}

// Starts from one group, and doubles its address wherever that takes in no barred group.
fn Chart.grow(self, group: u16, order: [u8; 16]) -> Address {
  proved require not has_number(@barred, group)
  proved require order.all_distinct(position => position)
  claim is_tidy(result) and fits(result, group) and avoids(result, @barred)

  var address = Address { group, mask: 0xffff }
  for done, position in order {
    // However it grows, it keeps its group and takes in no barred one.
    invariant fits(address, group) and avoids(address, @barred)
    invariant every at in 0..16 { order[..done].has(at) or has_bit(address.mask, at) }

    bit = u16(1) << position
    twin = Address { group: address.group ^ bit, mask: address.mask }
    prove address.mask & bit == bit
    if not includes_any(twin, @barred) {
      wider = Address { group: address.group & ~bit, mask: address.mask & ~bit }
      prove every number: u16 {
        fits(wider, number) == (fits(address, number) or fits(twin, number))
      }

      address = wider
    }
  }

  address
}

inline fn includes_any(address: Address, numbers: Numbers) -> Bool {
  proved require is_tidy(address)
  claim result or avoids(address, numbers)

  included = bits_in(address)
  for word in words_in(address) {
    invariant every at in 0..word_count {
      if has_word(address, u16(at)) and not _rest.has(u16(at)) { numbers[at] & included == 0 }
    }

    if numbers[word] & included != 0 { return true }
  }

  false
}

fn Chart.gain(self, address: Address) -> Int {
  proved require is_tidy(address)

  var gain = 0
  included = bits_in(address)
  for word in words_in(address) { gain += (@open[word] & included).count_ones() }
  gain
}

// Fills `found` with those of the numbers that the address includes.
fn list_among(address: Address, numbers: Numbers, edit found: List<u16>) {
  proved require is_tidy(address)
  claim every number: u16 {
    found.has(number) == (fits(address, number) and has_number(numbers, number))
  }

  claim found.all_distinct(number => number)

  found.clear()
  included = bits_in(address)
  proof fits_by_parts(address, included)
  for word in words_in(address) {
    invariant every at: u16 {
      if _rest.has(at) { has_word(address, at) }
    }

    invariant every number: u16 {
      found.has(number)
        == (fits(address, number) and has_number(numbers, number) and not _rest.has(number / 64))
    }

    list_word(word, numbers[word] & included, edit found)
  }
}

inline fn list_word(word: u16, set: u64, edit found: List<u16>) {
  require word < word_count
  proved require found.all_distinct(number => number)
    and every number in found { number / 64 != word }
  claim found.all_distinct(number => number)
  claim every number: u16 {
    found.has(number)
      == ((old found).has(number) or (number / 64 == word and has_bit(set, number % 64)))
  }

  for bit in bits.of(set) {
    invariant every at in 0..64 {
      if has_bit(_rest.left, at) { has_bit(set, at) }
    }

    invariant every number: u16 {
      is_done = has_bit(set, number % 64) and not has_bit(_rest.left, number % 64)
      found.has(number) == ((old found).has(number) or (number / 64 == word and is_done))
    }

    found.push(word * 64 + u16(bit))
  }
}

spec fn has_word(address: Address, word: u16) -> Bool {
  word < word_count and word & (address.mask / 64) == address.group / 64
}

spec fn are_bits_in(address: Address, included: u64) -> Bool {
  every bit in 0..64 {
    has_bit(included, bit) == (u16(bit) & address.mask == address.group % 64)
  }
}

proof fn fits_by_parts(address: Address, included: u64) {
  require are_bits_in(address, included)
  claim every number: u16 {
    fits(address, number) == (has_word(address, number / 64) and has_bit(included, number % 64))
  }
}

// An address includes the same bits of each word that it includes any of.
fn bits_in(address: Address) -> u64 {
  proved require is_tidy(address)
  claim are_bits_in(address, result)

  var included = u64(1) << (address.group % 64)
  for position in 0..6 {
    if (address.mask >> position) & 1 == 0 { included |= included << (1 << position) }
  }

  included
}

fn words_in(address: Address) -> Members {
  proved require is_tidy(address)
  claim every word: u16 { result.has(word) == has_word(address, word) }

  Members {
    address: Address {
      group: address.group / 64,
      mask: (address.mask / 64) | ~u16(word_count - 1),
    },
  }
}

// Counts through every setting of the bits that an address's mask leaves free.
type Members { address: Address, free_bits: u16 = 0, is_done: Bool = false }
  claim is_tidy(@address) and @free_bits & @address.mask == 0

// Whether a number is still to come.
spec fn Members.has(self, number: u16) -> Bool {
  not @is_done and fits(@address, number) and number & ~@address.mask >= @free_bits
}

Members is Iterator {
  fn next(edit self) -> u16? {
    claim if result is some(number) { (old self).has(number) } else { (old self).is_done }
    claim every number: u16 {
      @has(number) == ((old self).has(number) and number != result)
    }

    if @is_done { return none }
    number = @address.group | @free_bits
    @free_bits = ((@free_bits | @address.mask) +% 1) & ~@address.mask
    @is_done = @free_bits == 0
    number
  }
}
