# Reviews

## 2027-01-09, at ab309f3

One bug was found, on touch screens. The spec's three rules held in everything that was tried.

### Bug: on a touch screen, Pause does nothing while a finger is on Throw or Brake

- **Input.** Open the built page at `?song=1` in Chromium with touch, at 390×844, and tap Play. Hold
  the Throw pad with one finger. A second later, keep holding, and tap Pause with another finger.
- **Right answer.** The game pauses in mid-swing, and holding Throw carries on from there. README.md
  gives the Pause button as the way to pause by finger, and says "A pause keeps the brake on if you
  keep holding it". The game is played with two thumbs, and a swing needs one of them down.
- **What it did.** Nothing. After three taps the counter had gone on to 0:01.9, 0:02.8 and 0:03.5, and
  "Paused" never showed. The button works only with every other finger lifted, so a player has to let
  go of the hook and start to fall before they can pause.
- **Also seen** at 844×390, at 320×568 with the finger on the room, and with the finger on Brake. Mute
  is dead in the same way, and so is Carry on while Brake is held.
- **To see it,** send both fingers through Chromium's own input, with `Input.dispatchTouchEvent`. It
  wasn't tried on a real phone.

### For the owner to decide

- **The finish card hides the cassette on a small phone.** At 320×568, after a trip in song 1 with
  creases, the cassette is wholly behind the card. README.md says that no panel hides it in any window
  from that size up. That may be meant only for a game that's under way.
- **Thin tape can crease while the gauge says "In tune".** In song 1, with Brake held throughout, hold
  Throw for 1.0 s, let go for 0.06 s, and hold it again. That leaves a crease of 113 g, and the song is
  in tune all through the catch. README.md allows it, and the needle is out of the green. This was
  run on the rules, with no page.
- **A 21st song erases the oldest best without a word,** even a perfect one. With twenty bests of 100%
  on the shelf, bringing song 1 home removed the last. README.md allows this too.

### What was tried

- **The built page in Chromium,** with a meter on its sound: clean and rough trips on both tapes. In
  every frame of two trips, the lengths came to 410 cm and each new crease had a flag over the limit. A
  file with 11 scars differed from the clean song's inside each scar, and nowhere else.
- **The finish:** seeking by mouse and by keys, Pause, Mute, a hidden tab, and Swing again or New song
  while a file is being saved. A tape with 150 creases played, and saved in under a second.
- **Saved data and addresses:** two tabs, storage that refuses every write, a full shelf, ten odd song
  addresses, and New song 25 times in quick succession. Also a browser with no sound.
- **The rules, with no page:** 4,000 fumbled trips in random rooms took the same path on both tapes, and
  the reel never passed 8.5×. After 4,000 more, letting go always led to a pencil or home, and the
  autopilot got home from there. In 6,217 gentle swings on a locked reel, leaning never passed 79 g.
