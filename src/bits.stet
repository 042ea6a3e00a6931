// Goes through the positions of a word's set bits, from the lowest.
pub type Bits { left: u64 }

pub inline fn of(word: u64) -> Bits { Bits { left: word } }

pub Bits is Iterator {
  inline fn next(edit self) -> Int? {
    if @left == 0 { return none }
    position = @left.trailing_zeros()
    @left &= @left - 1
    position
  }
}
