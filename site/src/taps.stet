// A browser only clicks for a finger that has the screen to itself, and this game is played with
// two thumbs. So the page clicks for a tap that shares it, on any button or switch.
import browser
import ./point { Point, point }

// A finger that ends up further than this from where it landed, in pixels, has slid.
const wobble = 15.0

var landings = Map<Int, Point>()

// Whether a second finger has landed since the screen was last clear.
var is_shared = false

pub fn begin(handle: EventHandle) {
  event = browser.event_of(handle)?.as<TouchEvent>() else return
  @is_shared = event.touches.size > 1
  if not @is_shared { @landings = Map() }
  for finger in event.changed_touches { @landings[finger.identifier] = place_of(finger) }
}

pub fn end(handle: EventHandle) {
  if not @is_shared { return }
  event = browser.event_of(handle)?.as<TouchEvent>() else return
  for finger in event.changed_touches {
    // Fingers that lift together are all listed in the event of each, but only count in the first.
    landing = @landings.swap_remove(finger.identifier) else continue
    if (place_of(finger) - landing).length() > wobble { continue }
    button = finger.target.as<Element>()?.closest("button, label")?.as<HTMLElement>() else continue

    // A browser that would have clicked after all mustn't do it too.
    event.prevent_default()
    click(button)
  }
}

action click(button: HTMLElement) {
  overlap if running

  await button.click()
}

fn place_of(finger: Touch) -> Point { point(finger.client_x, finger.client_y) }
