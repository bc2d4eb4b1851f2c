// The descriptor numbers that are in use, as a two-level bitmap.
//
// The upper level has a bit for each word of the lower one, so a search passes 4,096 used numbers
// with each word that it reads. Among a million numbers, it reads at most 256 of those words.
import ./bits { Bits, all_ones }

pub type Bitmap {
  used: Bits = Bits.new(),
  full_words: Bits = Bits.new(),
  search_from: Size = 0,  // Every number below this one is in use.
}
  claim every index: Size { @full_words.has(index) == (@used.word(index) == all_ones) }
  claim every number in 0..@search_from { @used.has(number) }

pub fn Bitmap.new() -> Bitmap {
  claim every number: Size { not result.has(number) }

  Bitmap {}
}

pub fn Bitmap.has(self, number: Size) -> Bool { @used.has(number) }

pub fn Bitmap.add(edit self, number: Size) {
  claim every other: Size { @has(other) == (other == number or (old self).has(other)) }

  @used.add(number)
  if @used.word(number / 64) == all_ones { @full_words.add(number / 64) }
}

pub fn Bitmap.remove(edit self, number: Size) {
  claim every other: Size { @has(other) == (other != number and (old self).has(other)) }

  @used.remove(number)
  @full_words.remove(number / 64)
  @search_from = min(@search_from, number)
}

// Returns the lowest free number that's at least `from`. It leaves the number free, and only edits
// the bitmap to remember where the next search can start.
pub fn Bitmap.lowest_free(edit self, from: Size) -> Size {
  claim from <= result and not @has(result)
  claim every number in from..result { @has(number) }
  claim every number: Size { @has(number) == (old self).has(number) }

  if from > @search_from { return @search(from) }
  @search_from = @search(@search_from)
  @search_from
}

fn Bitmap.search(self, from: Size) -> Size {
  claim from <= result and not @has(result)
  claim every number in from..result { @has(number) }

  if @used.first_absent_in_word(from) is some(number) { return number }
  index = @full_words.first_absent(from / 64 + 1)
  index * 64 + (~@used.word(index)).trailing_zeros()
}
