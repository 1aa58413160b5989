// Finds the readings that are near a point, without looking at most of those that aren't.

import ./geo { Point }
import ./records { Reading }

// Each reading begins a block, which takes in those before `end`. On no axis is any of them further
// than `spread` from the first.
type Block { end: Int, spread: Int }

pub type Trail { pub readonly readings: [Reading], blocks: List<Block> }

// The blocks nest like the marks on a ruler. Every second one has two readings or more, every
// fourth has four or more, and the first has them all.
pub fn Trail.new(readings: [Reading]) -> Trail {
  var blocks = List<Block>()
  for at in 0..readings.size {
    end = if at == 0 { readings.size } else { min(at + (at & -at), readings.size) }
    blocks.push(Block { end, spread: spread_of(readings[at..end]) })
  }

  Trail { readings, blocks }
}

fn spread_of(readings: [Reading]) -> Int {
  var spread = 0
  for reading in readings {
    spread = max(spread, axis_distance(readings[0].point, reading.point))
  }

  spread
}

fn axis_distance(a: Point, b: Point) -> Int {
  max((a.x - b.x).abs(), max((a.y - b.y).abs(), (a.z - b.z).abs()))
}

// The position of the first reading in `from..until` that's within the radius.
pub fn Trail.first_within(self, radius: geo.Radius, centre: Point, from: Int, until: Int) -> Int? {
  require 0 <= from, until <= @readings.size

  var at = from
  while at < until {
    (point, block) = (@readings[at].point, @blocks[at])
    if point.is_within(radius, centre) { return at }

    at = if axis_distance(point, centre) > radius + block.spread { block.end } else { at + 1 }
  }

  none
}
