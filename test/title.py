#!/usr/bin/env python3
"""Opens the built page in many windows, with the usual font and the largest, and looks at the title."""
import sys

sys.dont_write_bytecode = True
from lib.chromium import run_tests
from lib.sight import FAULTS, FRAMES, WINDOWS

TITLE = """
window.title_faults = () => {
  const [card, heading, footer, play] = all(".insert, .insert h1, .insert > footer, .insert .primary")
  const found = [card, heading, play].filter(it => !inside(box(it), new DOMRect(0, 0, innerWidth, innerHeight)))
  found.push(...[heading, play].filter(it => !inside(extent(it), box(card)) || !inside(box(it), box(card))))
  return [
    ...found.map(it => `${name(it)} is cut off`),
    overlap(box(heading), box(footer)) && "the buttons cover the name",
    card.scrollTop > 0 && "it's scrolled",
    document.activeElement != play && "Play hasn't got the focus",
  ].filter(Boolean)
}
"""


def test_the_title_opens_at_its_top_with_any_font_in_any_window(tab):
    for font, is_touch in [(16, False), (24, True)]:
        with tab.open("/game/?song=1", FRAMES + FAULTS + TITLE):
            tab.wait_for_text("Thin tape")
            tab.send("Emulation.setTouchEmulationEnabled", enabled=is_touch)
            tab.set_font_size(font)
            for window in WINDOWS:
                tab.resize(*window)
                tab.visit("/game/?song=1")
                tab.wait_for_text("Thin tape")
                found = tab.value("play(0.1).then(title_faults)")
                assert not found, (font, window, found)


run_tests(globals())
