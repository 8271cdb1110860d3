// The state of the tape player, from the cassette's arrival until the next game.
import ./current_song
import ./floating_notes
import ./game
import ./notes { FloatingNote }
import ./playback { Playback }
import ./point { point }
import ./tape { Tape }

pub var machine = Playback(Tape())
pub var has_scars = true

pub live cue = @machine.cue(has_scars: @has_scars)

// This jumps to 1 on each beat of the song, and falls back to 0.
pub live thump = if game.phase == :finished and @machine.transport == :playing {
  (1.0 - (tape.seconds_at(@machine.tape.head()) * 2.0).floor_mod(1.0)).powi(4)
} else {
  0.0
}

pub fn toggle() { @machine.toggle() }
pub fn play_from(place: Int) { @machine.play_from(place) }
pub fn set_scars(has_scars: Bool) { @has_scars = has_scars }

task play {
  run while game.phase == :finished

  @machine = Playback(game.trip.tape)
  @has_scars = true
  var last_frame = await Window.next_frame()
  loop {
    // The deck plays on while the tab is hidden, so a long gap counts in full.
    now = await Window.next_frame()
    head = @machine.tape.head()
    @machine.advance((now - last_frame) / 1000.0)
    last_frame = now
    show_note(head, @machine.tape.head())
  }
}

// Notes rise from the player, from left to right by pitch. One that's on a crease comes out
// crooked.
fn show_note(from: Int, to: Int) {
  height = notes.struck(current_song.music, from, to) else return
  is_on_crease = @cue.creases.any(crease => crease.covers(to))
  bedroom = current_song.bedroom
  at = point(bedroom.player_door().x + height * 26.0, bedroom.player_corner().y - 90.0)
  floating_notes.add(FloatingNote { at, pitch: :in_tune, is_on_crease })
}
