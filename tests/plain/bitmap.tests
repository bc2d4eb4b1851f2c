fn filled(count: Size) -> Bitmap {
  var bitmap = Bitmap.new()
  for number in 0..count { bitmap.add(number) }
  bitmap
}

test "the search ends just past the used numbers, at the edges of both levels" {
  count = each(0, 1, 63, 64, 65, 4095, 4096, 4097, 8192)
  var bitmap = filled(count)
  expect bitmap.lowest_free(0) == count
  expect bitmap.lowest_free(count + 70) == count + 70
}

test "one hole among a million numbers is found" {
  var bitmap = filled(1 << 20)
  for hole in [0, 63, 64, 4095, 4096, 500_000, (1 << 20) - 1] {
    bitmap.remove(hole)
    expect bitmap.lowest_free(0) == hole
    expect bitmap.lowest_free(hole + 1) == 1 << 20
    bitmap.add(hole)
    expect bitmap.lowest_free(0) == 1 << 20
  }
}

// A number that's at or beside the edge of a word, on one level or both.
data Spot { group: Group, word: Edge, bit: Edge }
type Group = Int where 0 <= it <= 2

table Edge | offset: Int {
  first    | 0
  second   | 1
  last     | 63
}

fn Spot.number(self) -> Size { @group * 4096 + @word.offset * 64 + @bit.offset }

type Step = add(Spot) | remove(Spot) | search(Spot) | take_lowest

test "it agrees with a list that's searched from the start" (steps: List<Step>) {
  var bitmap = filled(8192), plain = List.filled_by(4 * 4096, number => number < 8192)
  for step in steps {
    match step {
      :add(spot) => {
        bitmap.add(spot.number())
        plain[spot.number()] = true
      }
      :remove(spot) => {
        bitmap.remove(spot.number())
        plain[spot.number()] = false
      }
      :search(spot) => {
        from = spot.number()
        expect bitmap.has(from) == plain[from]
        expect plain[from..].find(false) == bitmap.lowest_free(from) - from
      }
      :take_lowest => {
        lowest = bitmap.lowest_free(0)
        expect plain.find(false) == lowest
        bitmap.add(lowest)
        plain[lowest] = true
      }
    }
  }
}
