// The page, and the keys and fingers that work it.
import ./game
import ./hands
import ./hud { Hud, Pad }
import ./speaker { BrowserSpeaker }
import ./stage { Stage }

with speaker.Speaker = BrowserSpeaker {}

fn key_down(event: KeyEvent) {
  speaker.wake()
  if event.ctrl or event.meta or event.alt { return }
  if event.key == "Escape" { game.pause() }
  control = hands.control_of(event.code) else return
  event.prevent_default()
  if not event.repeat { game.press(:key(event.code), control) }
}

view Page() {
  <main
    class="dark"
    on.pointerdown={speaker.wake()}
    on.pointerup={speaker.wake()}
    on.keydown={key_down(event)}
    on.keyup={hands.lift(:key(event.code))}
  >
    <Pad control={:throw} class="room"><Stage/></Pad>
    <Hud/>
    if game.phase == :paused { <h2>"Paused"</h2> }
  </main>
}
