// Pausing and carrying on, and the card that shows in between. A Throw ends a pause in game.stet.
import ./cards { Restarts }
import ./double_click
import ./game
import ./hands

// With a loop out, going on with nothing held would drop it.
live can_carry_on = game.trip.stance is not :throwing(_) | :swinging

// This is what Escape does.
pub fn toggle() {
  if game.phase != :paused { game.pause() } else if @can_carry_on { game.resume() }
}

// A key that's let go in another window is never reported.
task pause_when_away {
  loop {
    await Window.wait_for(["blur", "visibilitychange"])
    game.pause()
    hands.lift_all()
  }
}

pub view PauseCard() {
  fn carry_on() {
    game.resume()
    double_click.guard()
  }

  <section class="insert pause light">
    <div class="row">
      <h2>"Paused"</h2>
      if @can_carry_on {
        <button class="small end carry-on" on.click={carry_on()}>"Carry on"</button>
      }
    </div>
    <p>"Hold Throw to carry on from just where you were."</p>
    <Restarts again="Start over"/>
  </section>
}
