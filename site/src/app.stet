// The page, and the keys that work it.
import site
import ./cards { TitleCard }
import ./finish { FinishCard }
import ./game
import ./hands
import ./hud { Hud, Pad }
import ./pause { PauseCard }
import ./speaker { BrowserSpeaker }
import ./stage { Stage }
import ./taps

with speaker.Speaker = BrowserSpeaker {}

const config = site.Config { base: "./" }

fn key_down(event: KeyEvent) {
  speaker.wake()
  if event.ctrl or event.meta or event.alt { return }
  if event.key == "Escape" and not event.repeat { pause.toggle() }
  control = hands.control_of(event.code) else return
  if not game.is_under_way { return }
  event.prevent_default()
  if not event.repeat { game.press(:key(event.code), control) }
}

// During a game, Space throws the loop, and mustn't also press a button that has the focus.
fn key_up(event: KeyEvent) {
  if game.is_under_way and event.code == "Space" { event.prevent_default() }
  hands.lift(:key(event.code))
}

view Page() {
  <main
    class="dark"
    on.keydown={key_down(event)}
    on.keyup={key_up(event)}
    on.pointerdown={speaker.wake()}
    on.pointerup={speaker.wake()}
    on.touchstart={taps.begin(event.handle)}
    on.touchend={taps.end(event.handle)}
  >
    <Pad control={:throw} class="room"><Stage/></Pad>
    if game.is_under_way { <Hud/> }
    match game.phase {
      :title => <TitleCard/>
      :playing => {}
      :paused => <PauseCard/>
      :finished => <FinishCard/>
    }
  </main>
}
