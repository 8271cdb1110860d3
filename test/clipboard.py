#!/usr/bin/env python3
"""Has the browser refuse its clipboard to the built page, which a page test can't do."""
import sys

sys.dont_write_bytecode = True
from lib.chromium import run_tests
from lib.playing import bring_home, start_game
from lib.sight import FRAMES


def test_a_link_that_cannot_be_copied_is_shown(tab):
    with tab.open("/game/?song=1", FRAMES + "navigator.clipboard.writeText = () => Promise.reject(new Error())"):
        start_game(tab)
        bring_home(tab)
        tab.value("document.querySelector('.insert').scrollTop = 1000")
        tab.click("Copy a link")
        tab.wait_for_text(f"{tab.origin}/game/?song=1")
        assert tab.value("document.querySelector('.notice').innerText") == f"{tab.origin}/game/?song=1"


run_tests(globals())
