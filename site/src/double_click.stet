// A button that starts or carries on a game goes away, so the second click of a double click can
// land on the room as a Throw. For half a second after one, only a key leaps off a pencil.
import ./hands
import ./run { Controls, Run }

var is_guarding = false

// This goes by the clock and not by the game's steps, so it runs on through a pause.
pub action guard() {
  restart if running

  @is_guarding = true
  await sleep(500ms)
  @is_guarding = false
}

// What's being held, less a Throw that may be that second click.
pub fn without_stray_throw(trip: Run) -> Controls {
  // A press that has to be let go can't leap anyway, and hiding it would count as letting go.
  could_leap = trip.stance == :perched and not trip.must_let_go
  if not (@is_guarding and could_leap) { return hands.controls }
  is_key_throwing = hands.held.any((press, control) => control == :throw and press is :key(_))
  Controls { ..hands.controls, is_holding: is_key_throwing }
}
