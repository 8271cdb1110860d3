#!/usr/bin/env python3
"""Watches a game begin on the built page. A page test can't, since it skips to the end of a CSS transition."""
import contextlib
import sys

sys.dont_write_bytecode = True
from lib.chromium import run_tests
from lib.playing import bring_home
from lib.sight import FAULTS, FRAMES, WINDOWS

UPRIGHT = [(320, 568), (390, 844), (768, 1024)]


@contextlib.contextmanager
def open_title(tab, window):
    """CSS's clock is stopped, and only `move_styles_on` moves its transitions and animations."""
    with tab.open("/game/?song=1", FRAMES + FAULTS):
        tab.resize(*window)
        tab.wait_for_text("Thin tape")
        tab.send("Animation.setPlaybackRate", playbackRate=0)
        tab.value("window.move_styles_on = ms => document.getAnimations().forEach(it => (it.currentTime += ms)); 0")
        tab.value("move_styles_on(1000), play(1, 10)")
        yield


def expect_clear_second(tab, case):
    tab.wait_for_text("0% in tune")
    assert tab.value("all('#hero, .target').length") == 2, case
    found = tab.value("faults()") + tab.value("play(1, 50, () => (move_styles_on(20), faults()))")
    assert not found, (case, sorted(set(found)))


def test_play_starts_in_the_clear_in_an_upright_window(tab):
    for window in UPRIGHT:
        with open_title(tab, window):
            tab.click("Play")
            expect_clear_second(tab, window)


def test_play_pause_and_start_over_leave_the_view_clear_in_any_window(tab):
    for window in WINDOWS:
        with open_title(tab, window):
            for button in ["Play", "Pause", "Start over"]:
                tab.click(button)
                assert not tab.value("faults()"), (window, button, tab.value("faults()"))


# The room may still be on its way to the side of the card, or have got there.
def test_each_way_on_from_the_finish_starts_in_the_clear(tab):
    for window, milliseconds in [((320, 568), 1000), ((390, 844), 300), ((768, 1024), 1000)]:
        with open_title(tab, window):
            tab.click("Play")
            for way in ["Swing again", "Shelf", "New song"]:
                tab.value("play(0.1, 10)")
                bring_home(tab)
                tab.value(f"move_styles_on({milliseconds})")
                tab.click(way)
                if way == "Shelf":
                    tab.value("move_styles_on(1000)")
                    tab.click(tab.value("all('#shelf li button')[0].innerText"))
                expect_clear_second(tab, (window, way))


run_tests(globals())
