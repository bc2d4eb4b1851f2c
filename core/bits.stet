// A set of small numbers, with one bit for each. It grows to fit the largest number that's added.

pub const all_ones: u64 = 0xffff_ffff_ffff_ffff

pub type Bits { words: List<u64> = [] }

pub fn Bits.new() -> Bits {
  claim every index: Size { result.word(index) == 0 }
  claim every number: Size { not result.has(number) }

  Bits {}
}

// Returns the bits for the 64 numbers that start at index * 64.
pub fn Bits.word(self, index: Size) -> u64 {
  if index < @words.size { @words[index] } else { 0 }
}

pub fn Bits.has(self, number: Size) -> Bool { (@word(number / 64) >> (number % 64)) & 1 == 1 }

// Whether the set has no words past the one for its largest number.
pub spec fn Bits.is_trim(self) -> Bool { @words.last() is not some(0) }

pub fn Bits.add(edit self, number: Size) {
  claim every other: Size { @has(other) == (other == number or (old self).has(other)) }
  claim every index: Size {
    index == number / 64 or @word(index) == (old self).word(index)
  }

  index = number / 64
  if index >= @words.size { @words.grow_to(index + 1, 0) }
  @words[index] |= u64(1) << (number % 64)
}

pub fn Bits.remove(edit self, number: Size) {
  claim every other: Size { @has(other) == (other != number and (old self).has(other)) }
  claim every index: Size {
    index == number / 64 or @word(index) == (old self).word(index)
  }

  index = number / 64
  if index < @words.size { @words[index] &= ~(u64(1) << (number % 64)) }
}

pub inline fn Bits.set(edit self, number: Size, is_in: Bool) {
  claim every other: Size {
    @has(other) == if other == number { is_in } else { (old self).has(other) }
  }

  if is_in { @add(number) } else { @remove(number) }
}

// Gives back the words past the one for the largest number.
pub fn Bits.trim(edit self) {
  claim @is_trim() and every index: Size { @word(index) == (old self).word(index) }

  if @words.last() is not some(0) { return }
  while @words.last() is some(0) {
    decreases @words.size

    _ = @words.pop()
  }

  @words.shrink_to_fit()
}

// Returns the first absent number at or after `from`, but only looks to the end of its word.
pub fn Bits.first_absent_in_word(self, from: Size) -> Int? {
  claim if result is some(number) { from <= number < from / 64 * 64 + 64 and not @has(number) }
  claim every number in from..(result else from / 64 * 64 + 64) { @has(number) }

  from / 64 * 64 + try first_clear_bit(@word(from / 64), from % 64)
}

// Returns the first absent number at or after `from`.
pub fn Bits.first_absent(self, from: Size) -> Int {
  claim from <= result and not @has(result)
  claim every number in from..result { @has(number) }

  if @first_absent_in_word(from) is some(number) { return number }
  for index in from / 64 + 1..@words.size {
    if @words[index] != all_ones { return index * 64 + (~@words[index]).trailing_zeros() }
  }

  @words.size * 64
}

pub type Bit = Int where 0 <= it < 64

pub inline fn set_bit(edit word: u64, bit: Bit, is_set: Bool) {
  claim every other in 0..64 {
    has_bit(word, other) == if other == bit { is_set } else { has_bit(old word, other) }
  }

  word = (word & ~(u64(1) << bit)) | (u64(Int(is_set)) << bit)
}

// Clears the lowest bit that's set in a word, and returns which that was.
pub inline fn take_lowest_bit(edit word: u64) -> Bit {
  require word != 0
  claim has_bit(old word, result) and word < old word
  claim every lower in 0..result { not has_bit(old word, lower) }
  claim every other in 0..64 {
    has_bit(word, other) == (other != result and has_bit(old word, other))
  }

  bit = word.trailing_zeros()
  word &= word - 1
  bit
}

pub inline fn lowest_clear_bit(word: u64) -> Bit {
  require word != all_ones
  claim not has_bit(word, result) and every lower in 0..result { has_bit(word, lower) }

  (~word).trailing_zeros()
}

// Returns the lowest bit that's clear in a word, and is at least `from`.
pub inline fn first_clear_bit(word: u64, from: Bit) -> Bit? {
  claim if result is some(bit) { from <= bit and not has_bit(word, bit) }
  claim every bit in from..(result else 64) { has_bit(word, bit) }

  clear = ~word & (all_ones <<% from)
  if clear == 0 { none } else { clear.trailing_zeros() }
}

// Calls `visit` with each bit that's set in a word, lowest first.
pub inline fn each_bit(word: u64, visit: fn(Bit)) {
  var left = word
  while left != 0 {
    decreases left

    visit(take_lowest_bit(edit left))
  }
}
