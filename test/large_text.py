#!/usr/bin/env python3
"""Looks at the built page with a larger font in the browser's settings, which a page test can't set."""
import sys

sys.dont_write_bytecode = True
from lib.chromium import run_tests
from lib.playing import start_game
from lib.sight import FAULTS, FRAMES, WINDOWS


def catch_hard(tab, after_each="undefined"):
    """Gives the faults that `after_each` finds. The catch reaches 157 g."""
    found = []
    for is_down, seconds in [(True, 0.8), (False, 0.3), (True, 0.6)]:
        tab.space(is_down)
        found += tab.value(f"play({seconds}, 50, {after_each})")
    assert tab.value("all('#worst')[0].innerText") == "157 g", tab.text()
    return sorted(set(found))


def test_the_gauges_are_whole_all_through_a_hard_catch_on_a_phone(tab):
    for limit in [130, 110]:
        with tab.open("/game/?song=1", FRAMES + FAULTS):
            tab.wait_for_text("Thin tape")
            tab.value(f"all('input').filter(it => it.checked != {int(limit == 110)})[0]?.click()")
            start_game(tab)
            for font in [24, 20]:
                for window in [(320, 568), (360, 640), (390, 844), (568, 320)]:
                    tab.resize(*window)
                    tab.set_font_size(font)
                    found = catch_hard(tab, "faults")
                    assert not found, (font, window, found)
                    assert f"Creases over {limit} g" in tab.text() and "= 410 cm" in tab.text()
                    tab.space(False)
                    tab.click("Pause")
                    tab.click("Start over")
                    tab.value("play(0.02)")


def usual_sizes(window, is_touch):
    """The sizes of the tension, the pitch, the limit and the lengths, with the font at 16 px."""
    width, height = window
    size = 12 if width <= 800 else 12.48 if height <= 520 else 16 if is_touch else 14
    return [size, size if width <= 800 else 1.2 * size, size, 0.85 * size]


def expect_good_windows(tab, is_touch):
    for window in WINDOWS:
        tab.resize(*window)
        for font in [16, 20, 24]:
            tab.set_font_size(font)
            found = tab.value("faults()")
            assert not found, (font, window, found, tab.text())
            sizes = tab.value("all('.readings > span, #lengths').map(it => getComputedStyle(it).fontSize)")
            for size, usual in zip(sizes, usual_sizes(window, is_touch), strict=True):
                assert float(size.removesuffix("px")) >= round(usual, 3), (font, window, sizes)


# A touch screen has larger buttons, and a browser with no sound has a notice in the top panel.
def test_the_gauges_and_the_cassette_are_in_sight_with_any_font_in_any_window(tab):
    for is_touch, breakage in [(False, ""), (True, ""), (True, "delete window.AudioContext")]:
        print(f"  touch: {is_touch}", breakage, flush=True)
        with tab.open("/game/?song=1", FRAMES + FAULTS + breakage):
            tab.send("Emulation.setTouchEmulationEnabled", enabled=is_touch)
            start_game(tab)
            catch_hard(tab)
            expect_good_windows(tab, is_touch)

            # With no loop out, the pause card has all of its buttons.
            tab.space(False)
            tab.value("play(0.02)")
            tab.click("Pause")
            expect_good_windows(tab, is_touch)

            # The readings are at their longest while a pencil winds.
            tab.click("Carry on")
            tab.wait_until("it would be wound in", lambda: tab.value("play(0.2)") or "Rewinding" in tab.text())
            expect_good_windows(tab, is_touch)


run_tests(globals())
