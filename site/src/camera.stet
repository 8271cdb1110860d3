// The part of the room that has to show. The page fits it between the panels, so a window of
// another shape sees more.
import ./point { Point, point }
import ./room
import ./run { Run }

// The view is this wide and this tall, unless it has to open up to keep something in sight.
const usual_size = 1100.0

// These leave room for the cassette at any tilt, with its small gauge, and for a hook's ring.
const cassette_margin = 130.0
const hook_margin = 60.0

pub data Camera { left: F64, top: F64, right: F64, bottom: F64 }

// No edge cuts into this margin round a point. That says nothing of NaN, which the tests look for.
spec fn Camera.shows(self, at: Point, margin: F64) -> Bool {
  not (at.x - margin < @left
    or at.x + margin > @right
    or at.y - margin < @top
    or at.y + margin > @bottom)
}

// The cassette, the hook that it holds and the ringed hook are all in the view.
spec fn Camera.keeps_in_sight(self, run: Run) -> Bool {
  @shows(run.body.at, cassette_margin)
    and (run.stance != :swinging or @shows(run.room.hooks[run.hook].at, hook_margin))
    and (run.target() is not some(target) or @shows(run.room.hooks[target].at, hook_margin))
}

fn Camera.around(center: Point, size: F64) -> Camera {
  half = size / 2.0
  Camera {
    left: center.x - half,
    top: center.y - half,
    right: center.x + half,
    bottom: center.y + half,
  }
}

// Shows the cassette and what's ahead of it, and at the end moves in on the tape player.
pub fn Camera.framing(run: Run) -> Camera {
  claim result.keeps_in_sight(run)

  at = run.body.at
  var camera = if run.stance == :home {
    Camera.around(run.room.player_door() - point(0.0, 90.0), usual_size / 1.5)
  } else {
    x = (at.x + 340.0).clamp(640.0, run.room.width - 500.0)
    Camera.around(point(x, max(750.0, at.y - 300.0)), usual_size)
  }

  camera.open_up_for(run)
  camera
}

pub fn Camera.follow(edit self, run: Run, seconds: F64) {
  claim @keeps_in_sight(run)

  goal = Camera.framing(run)
  share = 1.0 - (-4.0 * seconds).exp()
  @left += (goal.left - @left) * share
  @top += (goal.top - @top) * share
  @right += (goal.right - @right) * share
  @bottom += (goal.bottom - @bottom) * share
  @open_up_for(run)
}

// Going by the far end of the loop opens the view gradually, as a throw flies to its hook.
fn Camera.open_up_for(edit self, run: Run) {
  claim @keeps_in_sight(run)

  // A hook may be ringed at the very end of a loop's reach, so room is made for it as it nears.
  for hook in run.room.hooks {
    beyond_reach = max((hook.at - run.body.at).length() - room.reach, 0.0)
    @right = max(@right, hook.at.x + hook_margin - 2.0 * beyond_reach)
  }

  @include(run.body.at, cassette_margin)
  @include(run.tip, hook_margin)
  if run.target() is some(target) { @include(run.room.hooks[target].at, hook_margin) }
}

fn Camera.include(edit self, at: Point, margin: F64) {
  @left = min(@left, at.x - margin)
  @top = min(@top, at.y - margin)
  @right = max(@right, at.x + margin)
  @bottom = max(@bottom, at.y + margin)
}
