// Song 1 keeps the room that every song once had. These trips were recorded before songs had rooms
// of their own, so their figures must never be brought up to date.
import random
import ./autopilot
import ./helpers { first_trip }
import ./run { Controls }

// The autopilot plays, but twelve times the controls are held at random for a while. This gives
// where the cassette ends up, the place in the song, the score, the drops and the creases' grams.
fn fumbled_trip(number: Int) -> Text {
  var rng = random.new(number), run = first_trip()
  for _ in 0..12 {
    for _ in 0..rng.below(2500) { run.step(autopilot.controls(run)) }
    controls = Controls { is_holding: rng.below(2) == 0, is_braking: rng.below(2) == 0 }
    for _ in 0..rng.below(700) { run.step(controls) }
  }

  place = "{run.body.at.x.to_fixed(3)} {run.body.at.y.to_fixed(3)} {run.tape.head()}"
  "{place} {run.tuning.percent()}% {run.drops} {run.tape.creases.sum(crease => crease.tension)}"
}

test "the same presses in song 1 give the trip that they always did" {
  expect List.filled_by(12, fumbled_trip) == [
    "8091.766 1012.371 1672668 89% 4 493",
    "11990.000 1440.000 2400000 94% 1 156",
    "11990.000 1440.000 2400000 92% 1 337",
    "11990.000 1440.000 2400000 96% 0 248",
    "11990.000 1440.000 2400000 90% 1 320",
    "11990.000 1440.000 2126020 86% 2 186",
    "11990.000 1440.000 2400000 100% 0 0",
    "9458.248 798.364 1717695 96% 5 834",
    "11990.000 1440.000 2400000 91% 1 199",
    "11990.000 1440.000 2400000 92% 1 377",
    "11990.000 1440.000 2282127 94% 1 218",
    "11990.000 1440.000 2400000 93% 0 0",
  ]
}
