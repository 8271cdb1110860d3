import ./helpers { first_trip }
import ./run { Controls }

// This hangs straight down, with 80 cm in the air, of which 30 are the song.
const hanging = Ribbon {
  start: point(-11.0, 400.0),
  tip: point(0.0, 0.0),
  end: point(11.0, 400.0),
  head: 300_000,
  air: 800_000,
  ripple: 0.0,
}

fn is_near(a: Point?, x: F64, y: F64) -> Bool {
  a is some(at) and (at - point(x, y)).length() < 1.0
}

test "the song climbs one strand, and the leader goes on over the hook and down the other" {
  expect is_near(hanging.song().last(), -11.0, 400.0)
  expect is_near(hanging.song().first(), -11.0, 86.5)
  expect is_near(hanging.leader().last(), -11.0, 86.5)
  expect is_near(hanging.leader().first(), 11.0, 400.0)
  expect is_near(hanging.line(-100_000, 0).first(), 0.0, -11.0)
}

test "tape that's on a reel isn't drawn" {
  expect hanging.line(300_000, 350_000).is_empty()
  expect hanging.line(-600_000, -500_000).is_empty()
  expect Ribbon { ..hanging, air: 0 }.song().is_empty()
}

test "in a swing, the middle of the loop lies over the hook, and its ends are at the cassette" {
  var run = first_trip()
  for _ in 0..400 { run.step(Controls { is_holding: true }) }
  ribbon = Ribbon.of(run)
  middle = run.tape.head() - run.tape.air / 2
  over_hook = ribbon.line(middle, middle + 1)[0] - point(800.0, 290.0)
  expect over_hook.length().is_near(11.0, 0.1) and over_hook.y < -10.0
  for end in [ribbon.song().last(), ribbon.leader().first()] {
    expect end is some(at) and (at - run.body.at).length() < 45.0
  }
}
