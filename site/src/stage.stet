// The picture of the room, with the cassette and its loop.
import ./camera { Camera }
import ./cassette { Cassette }
import ./current_song
import ./floating_notes
import ./furniture { TapePlayer }
import ./game
import ./gauges { TensionBar }
import ./notes { FloatingNote }
import ./paints
import ./player
import ./point { Point }
import ./ribbon { Ribbon }
import ./room
import ./run { Run }
import ./scenery { Scenery }

fn translation(at: Point) -> Text { "translate({at.x.to_fixed(1)} {at.y.to_fixed(1)})" }

fn points(line: [Point]) -> Text {
  line.map(at => "{at.x.to_fixed(1)},{at.y.to_fixed(1)}").join(" ")
}

fn view_box(lens: Camera) -> Text {
  [lens.left, lens.top, lens.right - lens.left, lens.bottom - lens.top]
    .map(it => it.to_fixed(1))
    .join(" ")
}

// The room goes on outside the view box, to fill the window.
pub view Stage() {
  <svg class="stage" viewBox={view_box(game.lens)} role="img" aria-label="The bedroom">
    <Scenery bedroom={current_song.bedroom} paint={paints.paint_for(current_song.seed)}/>
    <TapePlayer at={current_song.bedroom.player_corner()} thump={player.thump}/>
    if game.trip.target() is some(target) { <Target hook={current_song.bedroom.hooks[target]}/> }
    for i, note in floating_notes.all key i { <Quaver note={note}/> }
    <Loop run={game.trip}/>
    <g
      id="hero"
      transform="{translation(game.trip.body.at)} rotate({game.trip.body.tilt.to_degrees().to_fixed(1)})"
    >
      <Cassette reels={if game.phase == :finished { player.machine.tape } else { game.trip.tape }}/>
    </g>
    if game.trip.stance == :swinging { <NearGauge run={game.trip}/> }
  </svg>
}

view Target(hook: room.Hook) {
  <g class="target" transform={translation(hook.at)}><circle r="40"/></g>
}

// The player's eyes are on the cassette, so a small copy of the gauge travels below it.
view NearGauge(run: Run) {
  <g transform="{translation(run.body.at)} translate(-93 92) scale(1.1 2.4)">
    <rect x="-6" y="-2" width="182" height="14" rx="9" ry="4" fill="#120e26"/>
    <TensionBar tension={run.tension} band={run.green()} limit={run.tape.limit()}/>
  </g>
}

// A note that's out of tune or on a crease is crooked, as well as another color.
view Quaver(note: FloatingNote) {
  <path
    class="quaver pitch-{note.pitch.name}"
    class.on-crease={note.is_on_crease}
    d="M 0 0 a 13 10 -20 1 1 -5 -7 V -50 q 30 10 22 34 q -2 -14 -17 -17 Z"
    opacity={note.opacity().to_fixed(2)}
    transform="{translation(note.at)} rotate({if note.is_crooked() { 50 } else { 0 }})"
  />
}

view Loop(run: Run) {
  live ribbon = Ribbon.of(run)

  <g class="loop">
    <polyline class="leader" points={points(@ribbon.leader())}/>
    <polyline class="song" points={points(@ribbon.song())}/>
    for i, crease in run.tape.creases key i {
      line = @ribbon.line(crease.from, crease.to, is_crumpled: true)
      if not line.is_empty() { <polyline class="crease" points={points(line)}/> }
    }
  </g>
}
