# Reviews

## 2027-01-09, at ab309f3

One bug was found, on touch screens. The spec's three rules held in everything that was tried.

### Bug: on a touch screen, Pause does nothing while a finger is on Throw or Brake

- **Input.** Open the built page at `?song=1` in Chromium with touch, at 390×844, and tap Play. Hold
  the Throw pad with one finger. A second later, keep holding, and tap Pause with another finger.
- **Right answer.** The game pauses in mid-swing, and holding Throw carries on from there. README.md
  gives the Pause button as the way to pause by finger, and says "A pause keeps the brake on if you
  keep holding it". The game is played with two thumbs, and a swing needs one of them down.
- **What it did.** Nothing. After three taps the counter had gone on to 0:01.9, 0:02.8 and 0:03.5, and
  "Paused" never showed. The button works only with every other finger lifted, so a player has to let
  go of the hook and start to fall before they can pause.
- **Also seen** at 844×390, at 320×568 with the finger on the room, and with the finger on Brake. Mute
  is dead in the same way, and so is Carry on while Brake is held.
- **To see it,** send both fingers through Chromium's own input, with `Input.dispatchTouchEvent`. It
  wasn't tried on a real phone.

### For the owner to decide

- **The finish card hides the cassette on a small phone.** At 320×568, after a trip in song 1 with
  creases, the cassette is wholly behind the card. README.md says that no panel hides it in any window
  from that size up. That may be meant only for a game that's under way.
- **Thin tape can crease while the gauge says "In tune".** In song 1, with Brake held throughout, hold
  Throw for 1.0 s, let go for 0.06 s, and hold it again. That leaves a crease of 113 g, and the song is
  in tune all through the catch. README.md allows it, and the needle is out of the green. This was
  run on the rules, with no page.
- **A 21st song erases the oldest best without a word,** even a perfect one. With twenty bests of 100%
  on the shelf, bringing song 1 home removed the last. README.md allows this too.

### What was tried

- **The built page in Chromium,** with a meter on its sound: clean and rough trips on both tapes. In
  every frame of two trips, the lengths came to 410 cm and each new crease had a flag over the limit. A
  file with 11 scars differed from the clean song's inside each scar, and nowhere else.
- **The finish:** seeking by mouse and by keys, Pause, Mute, a hidden tab, and Swing again or New song
  while a file is being saved. A tape with 150 creases played, and saved in under a second.
- **Saved data and addresses:** two tabs, storage that refuses every write, a full shelf, ten odd song
  addresses, and New song 25 times in quick succession. Also a browser with no sound.
- **The rules, with no page:** 4,000 fumbled trips in random rooms took the same path on both tapes, and
  the reel never passed 8.5×. After 4,000 more, letting go always led to a pencil or home, and the
  autopilot got home from there. In 6,217 gentle swings on a locked reel, leaning never passed 79 g.

## 2027-01-09, second review, at c1188d4

One small bug was found, in upright windows. The spec's three rules held again. The code hasn't changed
since the review above, so its findings stand, and weren't tried again.

### Bug: on an upright phone, a game starts with the cassette and its hook behind the top panel

- **Input.** Open the built page at `?song=1` in Chromium with touch, at 320×568. Wait a second, and tap
  Play. Or bring the song home, and tap Swing again.
- **Right answer.** The cassette and the ringed hook are in sight once the game is under way. README.md
  says "In any window from 320×568 up, either way round, no panel hides the cassette, the hook that it
  holds or the ringed hook", and rule 10 says that no panel covers the view during a game.
- **What it did.** The coach said "Hold Throw to loop the ringed hook", with neither in sight. In the
  first frame, the panel ended 113 px down, the cassette was at 39 to 57 px, and the ring was above the
  window. The cassette was wholly hidden for 0.2 s. The ring was for 0.38 s, and was clear after 0.55 s.
- **Also seen** at 390×844, and for the ring at 768×1024. It wasn't seen in wide windows. It's brief, and
  the cassette waits on its pencil, so it costs nothing unless the player throws at once.

### For the owner to decide

- **Each new song takes about 3 MB that isn't given back.** Pause and New song, 100 times, took the tab
  from 197 MB to 518 MB. It was still 477 MB after 90 idle seconds and a forced collection. In another
  run, 600 songs added 1.8 GB at a steady rate. The game still played. Start over adds nothing.
- **On a small phone, the title opens scrolled past the game's name.** None of "Swinging on Side A" shows
  at 320×568, 568×320 or 667×375 until the card is scrolled back up.
- **With large text, the limit is off the screen.** With the browser's font size at 24 px, the gauge's
  "130 g" is wholly outside a window 320 px wide, and cut off at 360 and 390. At 20 px it's cut off at 320.
- **A double click on Swing again drops the cassette.** The second click lands on the room as a short
  Throw, so the new trip starts with a fall and "Dropped!".
- **One failed download leaves the visit silent.** The server gave a 503 for the audio thread's script,
  and then recovered. After Start over, and after New song, the page still said "This browser can't
  play the song."

### What was tried

- **The audio thread's own samples,** which README.md leaves unchecked. The tape player's output for a
  tape with 8 scars was recorded at 16, 44.1 and 48 kHz, and compared with the saved file every half
  second. It kept to the file within 0.1 ms, and within about 1 ms with the page slowed six times.
- **The rules on the built page:** 60,000 frames of random play on both tapes, from 4 to 250 ms long,
  with 230 pauses and 36 restarts. The lengths came to 410 cm, no scar moved, each of 138 creases had a
  flag over the limit, and the score never fell. The 118 tests that can run as JavaScript pass there too.
- **The rules, with no page:** in 3,000 fumbled trips, no pencil was skipped on the way home, the
  cassette never jumped, and no half second left more than three creases.
- **Saved work:** Back to a page that the browser had kept, after another page had changed the shelf and
  the switch. No best was lost. Also storage that can't even be read, plain http, and losing the server
  after the page has loaded.
- **Controls and windows:** the cards and the shelf by keys alone, two mouse buttons at once, a press that
  slides off the window, and a double tap on Shelf. Also forced colors, and 33 sizes of window at
  intervals in rough play, paused and not.
