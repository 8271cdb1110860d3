// How the title opens.
import test_tabs { BoundingBox, BrowserTab, css, wait }
import ./helpers { FakeSpeaker, open_page }
import ./speaker

with test_tabs, speaker.Speaker = FakeSpeaker {}

fn holds(outer: BoundingBox, inner: BoundingBox) -> Bool {
  outer.x <= inner.x <= outer.x + outer.width - inner.width
    and outer.y <= inner.y <= outer.y + outer.height - inner.height
}

// Whether it's all in the part of the card that scrolls, and none is behind the buttons.
fn is_whole(tab: BrowserTab, target: Str) -> Bool {
  box = tab.bounding_box(target)
  holds(tab.bounding_box(css(".insert")), box)
    and not box.overlaps(tab.bounding_box(css(".insert > footer")))
}

test "on a small phone the title opens with its name and Play whole, and the rest can be reached" {
  set_time_limit(120s)
  tab = open_page(window: each((320, 568), (568, 320), (667, 375), (375, 553)), frame_rate: 4)
  wait(500ms)
  expect is_whole(tab, css("h1")) and tab.texts(css("h1")) == ["Swinging on Side A"]
  expect holds(tab.bounding_box(css(".insert")), tab.bounding_box("Play"))
  tab.scroll_by(css(".insert"), 0.0, 1000.0)
  expect is_whole(tab, css("dd:last-child")) and is_whole(tab, "Thin tape")
  tab.reload()
  tab.press(each("enter", "space"))
  expect tab.is_visible("Hold Throw to loop the ringed hook.")
}
