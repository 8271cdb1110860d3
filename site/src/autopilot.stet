// A steady hand on both controls. It plays behind the title, and in tests.
import ./room { Kind }
import ./run { Controls, Run }

// It lets go `release_at` past a hook, as a share of the loop's length, and throws again once it's
// falling at `throw_at`, which is negative while it's still rising.
data Knack { release_at: F64, throw_at: F64 }

table knack_for(kind: Kind) -> Knack {
  :descent   => Knack { release_at: 0.63, throw_at: 0.0 }
  :climb     => Knack { release_at: 0.76, throw_at: 0.0 }
  :wide_gap  => Knack { release_at: 0.7, throw_at: -200.0 }
  :low_pass  => Knack { release_at: 0.66, throw_at: -100.0 }
  :quick_run => Knack { release_at: 0.5, throw_at: -400.0 }
}

pub fn controls(run: Run) -> Controls {
  Controls { is_holding: wants_loop(run), is_braking: wants_brake(run) }
}

fn wants_loop(run: Run) -> Bool {
  Knack { release_at, throw_at } = knack_for(run.room.kind_at(run.pencil))
  match run.stance {
    :perched => not run.must_let_go
    :throwing(_) => true
    :flying => run.body.velocity.y > throw_at and not is_bound_for_player(run)
    :swinging => {
      past = (run.body.at.x - run.tip.x) / run.loop_reach()
      is_stalling = run.body.velocity.x < 120.0 and past > 0.0 and run.target() is not none
      past < release_at and not is_stalling
    }
    :winding(_) | :home => false
  }
}

fn is_bound_for_player(run: Run) -> Bool {
  run.hook == run.room.hooks.size - 1 and run.body.velocity.x > 0.0
}

// It keeps the tension in the middle of the brake's band, but eases off short of the limit.
fn wants_brake(run: Run) -> Bool {
  band = run.reel.band()
  (band.low + band.high) / 2.0 < F64(run.tension) < F64(run.tape.limit() - 8)
}
