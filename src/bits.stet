// Goes through the positions of a word's set bits, from the lowest.
pub type Bits { pub readonly left: u64 }

pub inline fn of(word: u64) -> Bits { Bits { left: word } }

pub Bits is Iterator {
  inline fn next(edit self) -> Int? {
    claim (result is none) == (old @left == 0)
    claim result is not none or @left == 0
    claim if result is some(position) {
      has_bit(old @left, position) and every bit in 0..64 {
        has_bit(@left, bit) == (has_bit(old @left, bit) and bit != position)
          and not (has_bit(old @left, bit) and bit < position)
      }
    }

    if @left == 0 { return none }
    position = @left.trailing_zeros()
    @left &= @left - 1
    position
  }
}
