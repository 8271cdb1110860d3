// The shelf of songs as the browser keeps it, and the finish's line about this song's best.
import json { Json }
import storage
import ./current_song
import ./game
import ./shelf { Best, Shelf }

// What the game saved when it had one room. It's only read now, and has a key of its own, so that a
// tab that still has that game open can't erase the shelf.
data Records { best: Best? = none }
Records is Json

live records = storage.slot("side-a", Records {}, shows_notice: false)
live saved = storage.slot("side-a-shelf", Shelf(), from_text: shelf.read, shows_notice: false)

pub live bests = inheriting(@saved.value, @records.value.best)
var is_new_best = false

fn inheriting(take kept: Shelf, single_best: Best?) -> Shelf {
  kept.inherit(single_best)
  kept
}

// A trip counts as soon as it's home, since a pause can hold up the finish card for good.
task keep_best {
  run while game.phase != :title and game.trip.stance == :home

  trip = Best { percent: game.trip.tuning.percent(), creases: game.trip.tape.creases.size }
  (seed, single_best) = (current_song.seed, @records.value.best)
  @is_new_best = @saved.change(it => {
    it.inherit(single_best)
    it.bring_home(seed, trip)
  })
}

pub view BestTrip() {
  if @bests.best_of(current_song.seed) is some(best) {
    <p class="best">
      if @is_new_best { <strong>"A new best!"</strong> " " }
      <span id="best">
        "Your best: {best.percent}% in tune, with {best.creases.with_noun("crease", "creases")}."
      </span>
    </p>
  }
}
