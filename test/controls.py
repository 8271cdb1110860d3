#!/usr/bin/env python3
"""Gives the built page what a page test can't: a mouse's other buttons, and a window that loses the focus."""
import sys
import time

sys.dont_write_bytecode = True
from lib.chromium import run_tests
from lib.playing import start_game
from lib.sight import FRAMES

# Notes whether the page let each menu open.
MENUS = """
window.menus = []
addEventListener("contextmenu", event => menus.push(event.defaultPrevented ? "prevented" : "opened"))
"""

# The focus goes to a frame, so the page's own window really loses it, and stays in sight.
LOSE_FOCUS = "document.body.appendChild(document.createElement('iframe')).contentWindow.focus()"


def cassette(tab):
    return tab.value("document.querySelector('#hero').getAttribute('transform')")


def lit_pads(tab):
    return tab.value("[...document.querySelectorAll('.pad.held')].map(it => it.id)")


def test_only_the_left_mouse_button_throws_and_the_right_opens_no_menu(tab):
    with tab.open("/game/?song=1", FRAMES + MENUS):
        start_game(tab)
        time.sleep(1)  # The half second after a button goes by the real clock.
        for button in ["right", "middle", "left"]:
            tab.mouse(True, 400, 200, button)
            tab.value("play(1)")
            assert cassette(tab).startswith("translate(400.0 560.0)") == (button != "left"), button
            assert lit_pads(tab) == (["throw"] if button == "left" else []), button
            tab.mouse(False, 400, 200, button)
        assert tab.value("menus") == ["prevented"]


def test_losing_the_focus_pauses_and_lets_go_and_getting_it_back_does_not_carry_on(tab):
    with tab.open("/game/?song=1", FRAMES):
        start_game(tab)
        tab.space(True)
        tab.value("play(0.5)")
        assert lit_pads(tab) == ["throw"]
        tab.value(LOSE_FOCUS)
        tab.wait_for_text("Paused")
        assert tab.value("document.visibilityState") == "visible" and lit_pads(tab) == []
        paused_at = cassette(tab)
        tab.value("window.focus(), play(1)")
        assert tab.value("document.hasFocus() && document.activeElement.tagName != 'IFRAME'")
        assert "Paused" in tab.text() and cassette(tab) == paused_at


run_tests(globals())
