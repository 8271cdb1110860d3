#!/usr/bin/env python3
"""Watches a game begin on the built page. A page test can't, since it skips to the end of a CSS transition."""
import contextlib
import sys

sys.dont_write_bytecode = True
from lib.chromium import browser
from lib.sight import FAULTS, FRAMES

UPRIGHT = [(320, 568), (390, 844), (768, 1024)]


@contextlib.contextmanager
def open_title(tab, window):
    """CSS's clock is stopped, and only `move_styles_on` moves its transitions and animations."""
    with tab.open("/game/?song=1", FRAMES + FAULTS):
        tab.resize(*window)
        tab.wait_for_text("Thin tape")
        tab.send("Animation.setPlaybackRate", playbackRate=0)
        tab.value("window.move_styles_on = ms => document.getAnimations().forEach(it => (it.currentTime += ms)); 0")
        tab.value("move_styles_on(1000), play(1, 10)")
        yield


def expect_clear_second(tab, case):
    tab.wait_for_text("0% in tune")
    assert tab.value("all('#hero, .target').length") == 2, case
    found = tab.value("faults()") + tab.value("play(1, 50, () => (move_styles_on(20), faults()))")
    assert not found, (case, sorted(set(found)))


def test_play_starts_in_the_clear_in_an_upright_window(tab):
    for window in UPRIGHT:
        with open_title(tab, window):
            tab.click("Play")
            expect_clear_second(tab, window)


with browser() as tab:
    for name, test in list(globals().items()):
        if name.startswith("test_"):
            print(name, flush=True)
            test(tab)
