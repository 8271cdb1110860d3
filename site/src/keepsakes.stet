// What a player can take away: the scarred song as a file, and a link to it.
import browser
import icons { Icon }
import worker
import ./current_song
import ./game
import ./recording
import ./song { Song }
import ./synth

pub view Keepsakes() {
  var notice = ""

  fn save_song() {
    (seed, title, creases) = (current_song.seed, current_song.music.title, game.trip.tape.creases)
    if await worker.run(() => recording.wav(synth.record(Song(seed)), creases)) is some(bytes) {
      Files.download(Files.from_bytes("{title}.wav", "audio/wav", bytes))
    } else {
      @notice = "The song couldn't be saved."
    }
  }

  fn copy_link() {
    link = "{window.location.origin}{window.location.pathname}?song={current_song.seed}"
    @notice = if await Clipboard.write(link) {
      "Copied a link to a fresh tape of this song."
    } else {
      link
    }
  }

  <div class="row">
    <button class="small" on.click={await save_song()}>
      <Icon name={icons.download}/>"Save your tape"
    </button>
    <button class="small" on.click={await copy_link()}>
      <Icon name={icons.link}/>"Copy a link"
    </button>
  </div>
  if not @notice.is_empty() { <small class="notice" role="status">{@notice}</small> }
}
