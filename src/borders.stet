// The one way to keep stays apart that would otherwise be joined.

import ./records { Time }
import ./spans { Span }

// Moments that nothing is joined across, in order. Each is the first second of what comes after it.
pub type Borders { times: List<Int> }

pub fn Borders.new(times: [Int] = []) -> Borders { Borders { times: times.sorted() } }

pub fn Borders.around(spells: [Span]) -> Borders {
  Borders.new(spells.flat_map(spell => [Int(spell.start), spell.end + 1]))
}

pub fn Borders.is_empty(self) -> Bool { @times.is_empty() }

pub fn Borders.plus(self, other: Borders) -> Borders { Borders.new(@times + other.times) }

pub fn Borders.next_after(self, time: Time) -> Int? {
  @times.get(@times.partition_point(border => border <= time))
}

pub fn Borders.divide(self, earlier: Time, later: Time) -> Bool {
  @next_after(earlier) is some(border) and border <= later
}
