// The shelf, which opens over the title or the finish.
import icons { Icon }
import widgets/dialog
import ./game
import ./saved_shelf
import ./shelf { Entry }
import ./song { Song }

pub view ShelfButton() {
  var is_open = false

  <button on.click={@is_open = true}>"Shelf"</button>
  if @is_open {
    <ShelfCard entries={saved_shelf.bests.entries} on.close={@is_open = false}/>
  }
}

view ShelfCard(entries: [Entry], on.close) {
  <dialog.Dialog id="shelf" class="light" aria-label="Your shelf" on.close={on.close()}>
    <div class="row">
      <h2>"Your shelf"</h2>
      <button class="icon end" aria-label="Close the shelf" on.click={on.close()}>
        <Icon name={icons.x}/>
      </button>
    </div>
    if entries.is_empty() {
      <p>"It's empty. Bring a song home to the tape player, and it's kept here with your best."</p>
    } else {
      <ol>
        for entry in entries {
          <li><Spine entry={entry}/></li>
        }
      </ol>
    }
  </dialog.Dialog>
}

view Spine(entry: Entry) {
  <button class="plain" on.click={game.start_song(entry.song)}>
    <cite>{Song(entry.song).title}</cite>
    " "
    <small>"Song {entry.song}"</small>
    " "
    <span>"{entry.best.percent}%, {entry.best.creases.with_noun("crease", "creases")}"</span>
  </button>
}
