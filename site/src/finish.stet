// The card beside the tape player: how the trip went, and the controls for hearing its scars.
import icons { Icon }
import ./cards { Restarts }
import ./current_song
import ./game
import ./keepsakes { Keepsakes }
import ./listening { SoundButton }
import ./playback
import ./player
import ./saved_shelf { BestTrip }
import ./shelf_card { ShelfButton }
import ./strip { Strip, time_at }
import ./tape { Crease }
import ./tape_switch { TapeSwitch }

// The card takes the focus itself, so that a late press of Space doesn't hit a button.
pub view FinishCard() {
  live creases = game.trip.tape.creases

  <section class="insert beside light" tabindex="-1" autofocus aria-label="The tape player">
    <hgroup>
      <p id="condition">{playback.condition(@creases.size)}</p>
      <h2>{current_song.music.title}</h2>
      if game.trip.tape.stock == :thin { <p id="stock">"On thin tape"</p> }
    </hgroup>
    <dl>
      <div><dt>"Heard in tune"</dt><dd>"{game.trip.tuning.percent()}%"</dd></div>
      <div><dt>"Creases"</dt><dd>{@creases.size}</dd></div>
      <div><dt>"Drops"</dt><dd>{game.trip.drops}</dd></div>
    </dl>
    <BestTrip/>
    <PlaybackBar/>
    if @creases.is_empty() {
      <p>"No catch went over the limit, so this is the song just as it was recorded."</p>
    } else {
      <Scars creases={@creases}/>
    }
    <Keepsakes/>
    <TapeSwitch/>
    <footer class="row"><Restarts again="Swing again"/><ShelfButton/></footer>
  </section>
}

// The tape player's timeline and buttons.
view PlaybackBar() {
  live head = player.machine.tape.head()
  live is_stopped = player.machine.transport == :stopped
  live tenths = @head / 10_000

  <div class="playback">
    <div class="timeline">
      <Strip
        music={current_song.music}
        heard={game.trip.tuning}
        creases={player.cue.creases}
        head={@head}
      />
      <input
        type="range"
        aria-label="Place in the song"
        aria-valuetext={time_at(@head)}
        min="0"
        max={tape.song_length / 10_000}
        value={@tenths}
        on.input={player.play_from(value * 10_000)}
      />
    </div>
    <div class="row">
      <button
        class="icon"
        aria-label={if @is_stopped { "Play the tape" } else { "Pause the tape" }}
        on.click={player.toggle()}
      >
        <Icon name={if @is_stopped { icons.play } else { icons.pause }}/>
      </button>
      <SoundButton/>
      <span id="counter">"{time_at(@head)} of {time_at(tape.song_length)}"</span>
      if not game.trip.tape.creases.is_empty() {
        <label class="end">
          <input
            type="checkbox"
            role="switch"
            checked={player.has_scars}
            on.change={player.set_scars(checked)}
          />
          "Scars"
        </label>
      }
    </div>
  </div>
}

// Each plays from a second before its crease.
view Scars(creases: [Crease]) {
  <div class="scars">
    <p>"Pick a scar to hear it."</p>
    <ul class="row">
      for i, crease in creases.sorted_by(it => it.from) key i {
        <li>
          <button
            class="small"
            class.sounding={player.has_scars and crease.covers(player.cue.place)}
            on.click={
              player.set_scars(true)
              player.play_from(crease.from - tape.per_second)
            }
          >
            "{time_at(crease.from)} · {crease.tension} g"
          </button>
        </li>
      }
    </ul>
  </div>
}
