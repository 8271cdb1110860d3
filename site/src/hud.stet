// What lies over the room while the game is being played.
import icons { Icon }
import ./coach
import ./current_song
import ./game
import ./gauges { Gauges }
import ./hands { Control }
import ./listening { SoundButton }
import ./route_line { RouteLine }
import ./strip { Strip, time_at }

pub view Hud() {
  <div class="hud">
    <header class="panel">
      <h1>{current_song.music.title}</h1>
      <p id="progress">
        <span>{time_at(game.trip.tape.head())}</span>
        <span class="in-tune">"{game.trip.tuning.percent()}% in tune"</span>
        <span class="creases">{game.trip.tape.creases.size.with_noun("crease", "creases")}</span>
      </p>
      <nav>
        <SoundButton/>
        <button class="icon ghost" aria-label="Pause" on.click={game.pause()}>
          <Icon name={icons.pause}/>
        </button>
      </nav>
      <div class="song">
        <Strip
          music={current_song.music}
          heard={game.trip.tuning}
          creases={game.trip.tape.creases}
          head={game.trip.tape.head()}
        />
      </div>
      <div class="route"><RouteLine bedroom={current_song.bedroom} x={game.trip.body.at.x}/></div>
    </header>
    <p id="advice" role="status">
      if coach.advice(game.trip, is_threading: game.is_threading) is some(line) {
        <span class="panel">{line}</span>
      }
    </p>
    <footer>
      <Pad control={:brake} id="brake" class="pad" class.held={hands.controls.is_braking}>
        <b>"Brake"</b> <small>"hold " <kbd>"S"</kbd> " or " <kbd>"↓"</kbd></small>
      </Pad>
      <div class="middle"><Gauges run={game.trip}/></div>
      <Pad control={:throw} id="throw" class="pad" class.held={hands.controls.is_holding}>
        <b>"Throw"</b> <small>"hold " <kbd>"Space"</kbd></small>
      </Pad>
    </footer>
  </div>
}

// Works a control for as long as it's pressed. Hearing the pointer's moves makes it follow a press
// that slides off it.
pub view Pad(control: Control, children: view(), ...div) {
  <div
    ...
    on.pointerdown={if event.button == 0 { game.press(:pointer(event.id), control) }}
    on.pointermove={}
    on.pointerup={hands.lift(:pointer(event.id))}
    on.pointercancel={hands.lift(:pointer(event.id))}
    on.contextmenu.prevent={}
  >
    children()
  </div>
}
