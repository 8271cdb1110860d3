// What a player can take away: the scarred song, a link to it, and their best trip.
import browser
import icons { Icon }
import json { Json }
import storage
import worker
import ./game
import ./recording
import ./song { Song }
import ./synth

data Best { percent: Int, creases: Int }
Best is Json

// More of the song in tune is better, and fewer creases break a tie.
fn Best.beats(self, other: Best) -> Bool { (@percent, -@creases) > (other.percent, -other.creases) }

data Records { best: Best? = none }
Records is Json

// Storage can be edited by hand, so a best that no trip could have made counts as unreadable.
fn read_records(text: Str) -> Records? {
  found = try json.try_decode<Records>(text)
  if found.best is some(best) and not (0 <= best.percent <= 100 and best.creases >= 0) {
    return none
  }

  found
}

live records = storage.slot("side-a", Records {}, from_text: read_records, shows_notice: false)

// A trip counts as soon as it's home, since a pause can hold up the finish card for good.
task keep_best {
  run while game.phase != :title and game.trip.stance == :home

  trip = Best { percent: game.trip.tuning.percent(), creases: game.trip.tape.creases.size }
  @records.change(it => {
    if it.best is some(best) and not trip.beats(best) { return }
    it.best = trip
  })
}

pub view BestTrip() {
  if @records.value.best is some(best) {
    <small id="best">
      "Your best: {best.percent}% in tune, with {best.creases.with_noun("crease", "creases")}."
    </small>
  }
}

pub view Keepsakes() {
  var notice = ""

  fn save_song() {
    (seed, title, creases) = (game.seed, game.music.title, game.trip.tape.creases)
    if await worker.run(() => recording.wav(synth.record(Song(seed)), creases)) is some(bytes) {
      Files.download(Files.from_bytes("{title}.wav", "audio/wav", bytes))
    } else {
      @notice = "The song couldn't be saved."
    }
  }

  fn copy_link() {
    link = "{window.location.origin}{window.location.pathname}?song={game.seed}"
    @notice = if await Clipboard.write(link) {
      "Copied a link to a fresh tape of this song."
    } else {
      link
    }
  }

  <div class="row">
    <button class="small" on.click={await save_song()}>
      <Icon name={icons.download}/>"Save your tape"
    </button>
    <button class="small" on.click={await copy_link()}>
      <Icon name={icons.link}/>"Copy a link"
    </button>
  </div>
  if not @notice.is_empty() { <small class="notice" role="status">{@notice}</small> }
}
