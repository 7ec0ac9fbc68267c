// Where each kernel is, at any time after the stove is lit. Kernels pop in the order of their
// numbers, slowly at first, then in a rush, and then slowly again.
import math { pi, tau }
import ../rules/dice
import ../rules/ear { place_count }
import ./polygon { Point }

pub const width = 640.0
pub const middle = Point { x: 300.0, y: 312.0 }
pub const half_width = 200.0
pub const half_depth = 44.0

const first_pop = 0.9
const last_pop = 6.0
const flight_time = 0.8

// By this many seconds, the last piece has landed.
pub const total_time = last_pop + flight_time

fn pop_time(number: Int, count: Int) -> F64 {
  part = (F64(number) + 0.5) / F64(count)
  polygon.mix(first_pop, last_pop, 0.5 + (2.0 * part - 1.0).asin() / pi)
}

pub fn popped_by(time: F64, count: Int) -> Int {
  List.filled_by(count, number => pop_time(number, count)).count(at => at <= time)
}

pub data Piece { at: Point, tilt: F64, is_popped: Bool }

pub fn piece_at(time: F64, number: Int, count: Int) -> Piece {
  start = scattered(1, number, 1.0)
  tilt = dice.between(2, number, 0.0, tau)
  flown = (time - pop_time(number, count)) / flight_time
  if flown < 0.0 {
    shiver = min(time, 1.0) * (time * 40.0 + F64(number)).sin()
    return Piece { at: Point { x: start.x + shiver, y: start.y }, tilt, is_popped: false }
  }

  part = min(flown, 1.0)
  along = start.toward(place_on_heap(number), part)
  leap = dice.between(3, number, 60.0, 190.0) * 4.0 * part * (1.0 - part)
  Piece { at: Point { x: along.x, y: along.y - leap }, tilt: tilt + 5.0 * part, is_popped: true }
}

// The heap narrows as it rises.
fn place_on_heap(number: Int) -> Point {
  level = F64(number) / F64(place_count)
  below = scattered(4, number, (1.0 - 0.93 * level).sqrt())
  Point { x: below.x, y: below.y - 4.0 - 125.0 * level.pow(1.5) }
}

// A point on the floor of the pan, within `spread` of the way to its rim.
fn scattered(seed: u32, number: Int, spread: F64) -> Point {
  angle = dice.between(seed, 2 * number, 0.0, tau)
  distance = 0.9 * spread * dice.between(seed, 2 * number + 1, 0.0, 1.0).sqrt()
  Point {
    x: middle.x + half_width * distance * angle.cos(),
    y: middle.y + half_depth * distance * angle.sin(),
  }
}

test "nothing pops in a cold pan, and everything has landed by the end" {
  count = each(0, 1, 280)
  expect popped_by(0.0, count) == 0 and popped_by(total_time, count) == count
  for number in 0..count {
    expect piece_at(total_time, number, count).at.distance_to(place_on_heap(number)) < 0.001
  }
}
