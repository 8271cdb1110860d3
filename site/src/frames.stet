// The loop that moves the trip, the notes and the camera on in each frame.
import ./current_song
import ./floating_notes
import ./game
import ./notes { FloatingNote }
import ./point { point }
import ./run { step_seconds }

// After a longer gap than this, in seconds, the game carries on from where it was.
pub const longest_frame = 0.1

task animate {
  run while game.phase != :paused

  var last_frame = await Window.next_frame(), owed = 0.0
  loop {
    now = await Window.next_frame()

    seconds = min((now - last_frame) / 1000.0, longest_frame)
    last_frame = now
    head = game.trip.tape.head()
    owed += seconds
    while owed >= step_seconds {
      game.step()
      owed -= step_seconds
    }

    floating_notes.float_on(seconds)
    show_note(head, game.trip.tape.head())
    game.move_camera(seconds)
  }
}

// Notes trail behind the cassette, with higher ones higher up.
fn show_note(from: Int, to: Int) {
  height = notes.struck(current_song.music, from, to) else return
  at = game.trip.body.at - point(70.0, height * 6.0)
  floating_notes.add(FloatingNote { at, pitch: game.trip.reel.pitch() })
}
