import ./point { Point, point }
import ./room
import ./run { Run }

pub data Camera { center: Point, zoom: F64 = 1.0 }

// Shows the cassette and what's ahead of it, and at the end moves in on the tape player.
pub fn Camera.framing(run: Run) -> Camera {
  if run.stance == :home {
    return Camera { center: room.player_door - point(0.0, 90.0), zoom: 1.5 }
  }

  at = run.body.at
  Camera { center: point((at.x + 230.0).clamp(640.0, room.width - 500.0), 690.0 + at.y * 0.14) }
}

pub fn Camera.follow(edit self, run: Run, seconds: F64) {
  goal = Camera.framing(run)
  share = 1.0 - (-4.0 * seconds).exp()
  @center = @center.mix(goal.center, share)
  @zoom += (goal.zoom - @zoom) * share
}
