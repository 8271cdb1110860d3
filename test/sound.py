#!/usr/bin/env python3
"""Listens to what the built page gives the browser to play, which a page test can't do."""
import re
import sys
import time

sys.dont_write_bytecode = True
from lib.chromium import run_tests

CANT_PLAY = "This browser can't play the song."

# Puts a meter in front of the browser's output. `loudness()` is its peak over the last 40 ms or so.
METER = """
const output = Object.getOwnPropertyDescriptor(BaseAudioContext.prototype, "destination").get
let meter
Object.defineProperty(BaseAudioContext.prototype, "destination", {
  get() {
    if (!meter) (meter = new AnalyserNode(this)).connect(output.call(this))
    return meter
  },
})
window.loudness = () => {
  if (meter?.context.state != "running") return 0
  const samples = new Float32Array(meter.fftSize)
  meter.getFloatTimeDomainData(samples)
  return Math.max(...samples.map(Math.abs))
}
"""

# Each of these holds up one thing that sound needs, from `hold()` until `release()`.
HELD = """
let gate
window.hold = () => { gate = new Promise(done => (window.release = done)) }
hold()
"""
SLOW_SONG = HELD + """
const post = Worker.prototype.postMessage
Worker.prototype.postMessage = function (...args) { gate.then(() => post.apply(this, args)) }
"""
SLOW_OUTPUT = HELD + """
const resume = AudioContext.prototype.resume
AudioContext.prototype.resume = function () { return gate.then(() => resume.call(this)) }
window.AudioContext = class extends AudioContext { constructor() { super(); this.suspend() } }
"""


def counter(tab):
    return float(re.search(r"0:(\d\d\.\d)", tab.text())[1])


def expect_sound(tab):
    tab.wait_until("sound would reach the output", lambda: tab.value("loudness()") > 0.02)


def expect_silence(tab):
    tab.wait_until("the output would fall silent", lambda: tab.value("loudness()") < 0.0001)
    for _ in range(10):
        time.sleep(0.03)
        assert tab.value("loudness()") < 0.0001, "The sound came back."


def expect_swing(tab):
    tab.wait_until("a second of the song would pay out", lambda: counter(tab) >= 1.0)


def expect_wait(tab):
    time.sleep(1.5)
    assert counter(tab) == 0 and "Threading the tape…" in tab.text(), tab.text()


def test_a_swing_is_heard_and_a_pause_is_silent(tab):
    with tab.open("/game/?song=1", METER):
        tab.click("Play")
        for button in ["New song", "Start over"]:
            expect_silence(tab)
            tab.space(True)
            expect_swing(tab)
            expect_sound(tab)
            assert CANT_PLAY not in tab.text()
            tab.click("Pause")
            tab.space(False)
            expect_silence(tab)
            tab.click(button)

        assert re.fullmatch(r"/game/\?song=\d+", tab.value("location.pathname + location.search"))


def test_a_browser_with_no_sound_says_so_and_swings(tab):
    for breakage in [
        "delete window.AudioContext",
        "window.AudioContext = function () { throw new Error() }",
        "delete BaseAudioContext.prototype.audioWorklet",
        "AudioWorklet.prototype.addModule = () => Promise.reject(new Error())",
        "delete window.Worker",
        "AudioNode.prototype.connect = () => { throw new Error() }",
    ]:
        print(" ", breakage, flush=True)
        with tab.open("/game/?song=1", breakage):
            tab.click("Play")
            tab.space(True)
            tab.wait_for_text(CANT_PLAY)
            expect_swing(tab)


def test_a_deck_that_breaks_in_mid_game_says_so(tab):
    with tab.open("/game/?song=1", METER):
        tab.click("Play")
        tab.space(True)
        expect_sound(tab)
        tab.value("MessagePort.prototype.postMessage = () => { throw new Error() }; 0")
        tab.wait_for_text(CANT_PLAY)


def test_a_throw_waits_for_each_song(tab):
    with tab.open("/game/?song=1", METER + SLOW_SONG):
        for button in ["Play", "New song"]:
            tab.click(button)
            tab.space(True)
            expect_wait(tab)
            tab.value("release()")
            expect_sound(tab)
            tab.click("Pause")
            tab.space(False)
            tab.value("hold()")


def test_a_throw_waits_for_the_output_to_wake(tab):
    with tab.open("/game/?song=1", METER + SLOW_OUTPUT):
        tab.click("Play")
        tab.space(True)
        expect_wait(tab)
        tab.value("release()")
        expect_sound(tab)


def test_an_output_that_will_not_wake_is_given_up_until_it_does(tab):
    with tab.open("/game/?song=1", METER + SLOW_OUTPUT):
        tab.click("Play")
        tab.space(True)
        tab.wait_for_text(CANT_PLAY)
        expect_swing(tab)
        tab.value("release()")
        expect_sound(tab)
        assert CANT_PLAY not in tab.text()


run_tests(globals())
