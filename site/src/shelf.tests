fn best(percent: Int, creases: Int) -> Best { Best { percent, creases } }
fn Shelf.songs(self) -> List<Int> { @entries.map(entry => Int(entry.song)) }

expect best(80, 5).beats(best(79, 0))
expect best(80, 1).beats(best(80, 2))
expect not best(80, 2).beats(best(80, 1))

test "each song has its own best, and only beating an earlier one is a new best" {
  var shelf = Shelf()
  expect not shelf.bring_home(7, best(80, 2))
  expect not shelf.bring_home(9, best(60, 1))
  expect not shelf.bring_home(7, best(80, 3))
  expect not shelf.bring_home(7, best(80, 2))
  expect shelf.entries
    == [Entry { song: 7, best: best(80, 2) }, Entry { song: 9, best: best(60, 1) }]
  expect shelf.bring_home(9, best(60, 0))
  expect shelf.songs() == [9, 7] and shelf.best_of(9) == best(60, 0)
}

test "the single best of old is song 1's, until that falls off the end for good" {
  var shelf = Shelf()
  shelf.inherit(best(56, 8))
  for song in 2..=20 { _ = shelf.bring_home(song, best(50, 0)) }
  expect shelf.entries.size == 20 and shelf.entries.last() == Entry { song: 1, best: best(56, 8) }
  _ = shelf.bring_home(21, best(50, 0))
  var reloaded = read(json.encode(shelf)) else panic("it should read back")
  reloaded.inherit(best(56, 8))
  expect reloaded.songs() == List.filled_by(20, i => 21 - i)
  expect not reloaded.bring_home(1, best(10, 0)) and reloaded.best_of(1) == best(10, 0)
}

test "a saved best is taken just if a trip could have made it" (percent: i8, creases: Int) {
  is_possible = 0 <= percent <= 100 and percent % 25 != 24 and creases >= 0
  expected: Best? = if is_possible { best(percent, creases) } else { none }
  var shelf = Shelf()
  shelf.inherit(best(percent, creases))
  expect shelf.best_of(1) == expected
  text = json.fill(`{"entries":[{"song":5,"best":{"percent":?,"creases":?}}]}`, percent, creases)
  expect read(text)?.best_of(5) == expected
}

test "a bad entry on a saved shelf is left out, and the rest stay" {
  bad = each(
    `{"song":5,"best":{"percent":101,"creases":0}}`,
    `{"song":5,"best":{"percent":99,"creases":0}}`,
    `{"song":5,"best":{"percent":50.5,"creases":0}}`,
    `{"song":5,"best":{"percent":50,"creases":-1}}`,
    `{"song":5,"best":{"percent":50,"creases":1e99}}`,
    `{"song":5,"best":{"percent":50,"percent":50,"creases":"x"}}`,
    `{"song":1000000,"best":{"percent":50,"creases":0}}`,
    `{"song":-1,"best":{"percent":50,"creases":0}}`,
    `{"song":"5","best":{"percent":50,"creases":0}}`,
    `{"song":9,"best":{"percent":1000,"creases":0}}`,
    `{"song":5}`,
    "null",
    "[]",
  )

  kept = [Entry { song: 7, best: best(80, 2) }, Entry { song: 9, best: best(60, 1) }]
  text = "\{\"entries\":[{json.encode(kept[0])},{bad},{json.encode(kept[1])}],\"inherited\":7}"
  expect read(text)?.entries == kept
}

expect read(each("", "[]", "null", `{"entries":7}`)) is none

test "a shelf reads back as it was saved" (trips: List<(u8, u8, u8)>) {
  var shelf = Shelf()
  shelf.inherit(best(56, 8))
  for (song, parts, creases) in trips {
    _ = shelf.bring_home(song % 30, best(Int(parts) % 97 * 100 / 96, creases))
  }

  expect read(json.encode(shelf)) == shelf
}
