// The shape of the loop in the air, and where on it each place of the tape is.
import math { pi }
import ./point { Point, point }
import ./run { Run }
import ./tape

// The loop is this wide where it goes round a hook.
const bend_radius = 11.0

// The tape leaves the cassette at `start`, goes round `tip`, and comes back in at `end`. The place
// `head` is at the start, and the places further round are earlier ones.
pub data Ribbon { start: Point, tip: Point, end: Point, head: Int, air: Int, ripple: F64 }

pub fn Ribbon.of(run: Run) -> Ribbon {
  turn = point(run.body.tilt.cos(), run.body.tilt.sin())
  Ribbon {
    start: run.body.at + point(-26.0, -36.0).rotate(turn),
    tip: run.tip,
    end: run.body.at + point(26.0, -36.0).rotate(turn),
    head: run.tape.head(),
    air: run.tape.air,
    ripple: 7.0 * max(1.0 - F64(run.tension) / 25.0, 0.0),
  }
}

// The part of the places `from..to` that's in the air, as a line. A crumpled one zigzags.
pub fn Ribbon.line(self, from: Int, to: Int, is_crumpled: Bool = false) -> List<Point> {
  (first, last) = (max(from, @head - @air), min(to, @head))
  if first >= last { return [] }
  spacing = if is_crumpled { 9000 } else { 10_000 }
  count = (last - first).ceil_div(spacing)
  List.filled_by(count + 1, i => {
    kink = if is_crumpled { F64(i % 2) * 16.0 - 8.0 } else { 0.0 }
    @point_at(first + (last - first) * i / count, kink)
  })
}

pub fn Ribbon.leader(self) -> List<Point> { @line(-tape.leader_length, 0) }
pub fn Ribbon.song(self) -> List<Point> { @line(0, tape.song_length) }

fn Ribbon.point_at(self, place: Int, kink: F64) -> Point {
  up = (@tip - @start.mix(@end, 0.5)).normalize_or_zero()
  side = up.perpendicular() * -1.0
  length = F64(@air) / 1000.0
  distance = F64(@head - place) / 1000.0
  strand = max((length - pi * bend_radius) / 2.0, length / 4.0)
  if strand < distance < length - strand {
    angle = pi * (distance - strand) / (length - 2.0 * strand)
    return @tip + (side * angle.cos() + up * angle.sin()) * (bend_radius + kink)
  }

  (mouth, bend, share) = if distance <= strand {
    (@start, @tip + side * bend_radius, distance / strand)
  } else {
    (@end, @tip - side * bend_radius, (length - distance) / strand)
  }

  // A slack strand ripples, but not at its ends.
  wave = @ripple * (F64(place) / 22_000.0 + F64(@head) / 5000.0).sin() * (pi * share).sin()
  mouth.mix(bend, share) + side * (wave + kink)
}
