// The title's card, and the buttons that the cards of the pause and the finish share.
import ./current_song
import ./game
import ./shelf_card { ShelfButton }
import ./tape_switch { TapeSwitch }

pub view TitleCard() {
  <section class="insert beside light">
    <h1>"Swinging on " <span>"Side A"</span></h1>
    <p class="lead">
      "Swing a cassette across the bedroom on its own tape. The song plays at whatever speed the tape pays out."
    </p>
    <dl>
      <dt class="throw">"Throw"</dt>
      <dd>"Hold " <kbd>"Space"</kbd> " or the screen to loop a lamp and swing. Let go to fly."</dd>
      <dt class="brake">"Brake"</dt>
      <dd>
        "Hold "
        <kbd>"S"</kbd>
        " or its button through each dip. Keep the needle in the green to stay in tune."
      </dd>
      <dt class="hurt">"Careful"</dt>
      <dd>
        "A catch of over {tape_switch.stock.limit} g creases the song for good. You'll hear it at the tape player."
      </dd>
    </dl>
    <TapeSwitch/>
    <footer class="row">
      <button class="primary" autofocus on.click={game.start()}>"Play"</button>
      <ShelfButton/>
      <p class="track">"Sound on, for " <cite>{current_song.music.title}</cite></p>
    </footer>
  </section>
}

pub view Restarts(again: Str) {
  <div class="row">
    <button class="primary" on.click={game.start()}>{again}</button>
    <button on.click={game.start_new_song()}>"New song"</button>
  </div>
}
