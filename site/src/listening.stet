// Keeps the speaker in step with the game.
import icons { Icon }
import ./current_song
import ./deck { Cue }
import ./frames { longest_frame }
import ./game
import ./player
import ./speaker { Speaker }

var is_muted = false

// What should be heard until the finish, where the tape player takes over.
live trip_cue = Cue {
  place: game.trip.tape.head(),
  speed: if game.phase == :playing { game.trip.reel.speed } else { 0.0 },
  creases: game.trip.tape.creases,
  was_just_strained: game.phase == :playing and game.trip.was_strained_within(longest_frame),
}

live source = if game.phase == :finished { player.cue } else { @trip_cue }
live cue = if @is_muted { Cue { place: @source.place, skips: @source.skips } } else { @source }

task load_song {
  restart on current_song.seed

  speaker.load(current_song.seed)
}

// A browser that has nothing to play through may never wake its output, and never say so.
task limit_waking {
  run while game.phase == :playing and speaker.is_asleep

  speaker.wake()
  await sleep(5s)
  speaker.give_up_waking()
}

task send_cues {
  restart on @cue

  Speaker.follow(@cue)
}

pub view SoundButton() {
  if speaker.cannot_play {
    <small role="alert">"This browser can't play the song."</small>
  } else {
    <button
      class="icon ghost"
      aria-label="Mute"
      aria-pressed={@is_muted}
      on.click={@is_muted = not @is_muted}
    >
      <Icon name={if @is_muted { icons.volume_x } else { icons.volume_2 }}/>
    </button>
  }
}
