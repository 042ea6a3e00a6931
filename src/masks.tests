import random

fn numbers_where(test: fn(Int, Int) -> Bool) -> List<u16> {
  var numbers = List<u16>()
  for row in 1..32 {
    for column in 0..32 {
      if test(column, row) { numbers.push(u16(row * 256 + column)) }
    }
  }

  numbers
}

test "the addresses include just the wanted groups, and each is needed" (seed: u64, spread: u16) {
  var rng = random.new(seed), wanted = List<u16>(), others = List<u16>()

  // With few bits in play, the groups are close together.
  groups = Set.of(List.filled_by(rng.below(80), _ => u16(rng.below(1 << 16)) & (spread | 0x0303)))
  for group in groups {
    if group == packet.untaught { continue }
    if rng.chance(0.5) { wanted.push(group) } else { others.push(group) }
  }

  addresses = cover(wanted, others)
  covers = wanted.map(group => addresses.count(address => address.includes(group)))
  expect not covers.has(0)
  for address in addresses {
    expect not others.any(group => address.includes(group))
    expect List
      .filled_by(wanted.size, i => covers[i] == 1 and address.includes(wanted[i]))
      .has(true)
  }
}

test "regular shapes take few addresses" {
  expect cover([], []) == [] and cover([1, 2], []) == [packet.everyone]
  expect cover(numbers_where((x, _) => x >= 16), numbers_where((x, _) => x < 16))
    == [Address { group: 16, mask: 16 }]

  dark = numbers_where((x, y) => (x / 4 + y / 4) % 2 == 0)
  expect cover(numbers_where((x, y) => (x / 4 + y / 4) % 2 == 1), dark).size == 2
}

// The same search at its plainest, which asks each address about each group.
fn plain_cover(wanted: [u16], others: [u16]) -> List<Address> {
  if others.is_empty() and not wanted.is_empty() { return [packet.everyone] }
  var chosen = List<Address>()
  for group in wanted {
    if chosen.any(address => address.includes(group)) { continue }
    open = wanted.filter(each => not chosen.any(address => address.includes(each)))
    grown = growth_orders.map(order => {
      var address = Address { group, mask: 0xffff }
      for position in order {
        kept = ~(u16(1) << position)
        wider = Address { group: address.group & kept, mask: address.mask & kept }
        if not others.any(each => wider.includes(each)) { address = wider }
      }

      address
    })

    best = grown.max_by(address => open.count(each => address.includes(each))) else panic("three")
    chosen.push(best)
  }

  var at = 0
  while chosen.get(at) is some(address) {
    only_here = wanted.any(group => {
      address.includes(group) and chosen.count(each => each.includes(group)) == 1
    })

    if only_here { at += 1 } else { _ = chosen.remove(at) }
  }

  chosen
}

test "the addresses are those of a plain search" (seed: u64, spread: u16) {
  var rng = random.new(seed), wanted = List<u16>(), others = List<u16>()
  for group in Set.of(
    List.filled_by(rng.below(60), _ => u16(rng.below(1 << 16)) & (spread | 0x0343))
  ) {
    if group == packet.untaught { continue }
    if rng.chance(0.5) { wanted.push(group) } else { others.push(group) }
  }

  expect cover(wanted, others) == plain_cover(wanted, others)
}
