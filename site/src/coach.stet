// A line that says what has just happened, and teaches the controls as far as the first pencil.
import ./run { Run }
import ./strip { time_at }

const seconds_to_read = 2.5

pub fn advice(run: Run, is_threading: Bool = false) -> Text? {
  if is_threading { return "Threading the tape…" }
  if run.stance is :winding(winding) {
    if winding.is_rescue { return "Dropped! Back to the last pencil." }
    return "The pencil winds the song back for another stretch."
  }

  if run.stance == :home { return none }
  if run.stance == :perched and run.must_let_go { return "Let go, and then hold Throw again." }
  if run.stance == :perched { return "Hold Throw to loop the ringed hook." }
  if run.was_strained_within(seconds_to_read) and run.tape.creases.last() is some(crease) {
    return "Hard catch! {crease.tension} g creased the song at {time_at(crease.from)}."
  }

  if run.hook == run.room.hooks.size - 1 {
    return "One last swing, and let go into the tape player!"
  }

  if run.tape.supply == 0 {
    return "The song has run out, so the reel is locked. Go gently."
  }

  if run.pencil == 0 { lesson(run) } else { none }
}

fn lesson(run: Run) -> Text {
  if run.stance == :flying {
    if run.target() is none { return "No hook in reach." }
    return "Hold Throw again to catch the next one."
  }

  if run.stance is :throwing(_) { return "Keep holding…" }
  past = run.body.at.x - run.room.hooks[run.hook].at.x
  if past > run.loop_reach() * 0.3 and run.body.velocity.x > 0.0 { return "Let go as you rise!" }
  if run.tension > 45 { "Hold Brake through the dip to stay in tune." } else { "Keep holding…" }
}
