"""Plays song 1, in a page that was opened with sight.py's FRAMES."""

# Space is held and let go by turns, for these tenths of a second, to bring song 1 home.
TRIP = [
    28, 4, 19, 1, 27, 3, 22, 2, 2, 15, 29, 4, 19, 1, 27, 3, 22, 2, 2, 15,
    29, 5, 19, 1, 28, 3, 22, 4, 1, 15, 28, 5, 18, 3, 24, 5, 17, 18,
]


def start_game(tab):
    tab.click("Play")
    tab.wait_for_text("Hold Throw to loop the ringed hook.")
    tab.value("play(0.02)")


def bring_home(tab):
    tab.wait_for_text("Hold Throw to loop the ringed hook.")
    for turn, tenths in enumerate(TRIP):
        tab.space(turn % 2 == 0)
        tab.value(f"play({tenths / 10}, 10)")
    tab.wait_for_text("Swing again")
