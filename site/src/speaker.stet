// The page's sound. It's behind a port, so that a test can hear what the page asks for.
import browser
import sound
import tasks
import worker
import ./deck { Cue, Deck }
import ./song { Seed, Song }
import ./synth

pub port Speaker {
  // Waits until the song is on the deck, or it's plain that the browser can't play it.
  load(seed: Seed) within forever -> loaded | unavailable
  follow(cue: Cue)
}

// Until the browser's output is awake, even a song that has loaded is silent.
type Output = asleep | awake | stuck

var is_unavailable = false
var loaded: Seed? = none
var output = Output.awake
var audio: AudioContext? = none
var latest_cue = Cue {}
var has_deck = false

live has_lost_deck = @has_deck and not keep_playing.running
pub live cannot_play = @is_unavailable or @has_lost_deck or @output == :stuck
pub live is_asleep = @output == :asleep

// Whether this song can't be heard yet, but is expected to be.
pub fn is_preparing(seed: Seed) -> Bool { not @cannot_play and (@loaded != seed or @is_asleep) }

// This lasts until the output wakes after all.
pub fn give_up_waking() { @output = :stuck }

pub action load(seed: Seed) {
  restart if running

  @is_unavailable = false
  @loaded = none
  if await Speaker.load(seed) is :loaded { @loaded = seed } else { @is_unavailable = true }
}

// A browser allows sound only after a click or a key press, so each of those calls this.
pub action wake() {
  overlap if running

  if @audio is some(context) and context.state != :running {
    await context.resume() catch _ {}
  }
}

pub data BrowserSpeaker {}

pub BrowserSpeaker is Speaker {
  fn load(self, seed: Seed) -> Speaker.load {
    keep_playing(seed)
    await until speaker.has_deck or not keep_playing.running
    if speaker.has_deck { :loaded } else { :unavailable }
  }

  fn follow(self, cue: Cue) { speaker.latest_cue = cue }
}

// The deck lasts until this is called for another song. It only ends if the browser can't play.
action keep_playing(seed: Seed) {
  restart if running

  @has_deck = false

  // A call that the browser refuses is a panic, which mustn't leave `load` waiting.
  await tasks.isolated(() => await run_deck(seed)) catch _ {}
}

// The song is recorded in a worker and played on the audio thread, so neither holds up a frame.
fn run_deck(seed: Seed) {
  if @audio is none and window.supports("AudioContext") { @audio = AudioContext() }
  context = @audio else return
  rate = context.sample_rate
  samples = await worker.run(() => synth.record(Song(seed))) else return
  var (node, kept) = await sound.keep(context, () => Deck(samples, rate), Deck.fill) else return
  node.connect(context.destination)
  loop {
    cue = @latest_cue
    await kept.run((edit it) => it.follow(cue))
    @has_deck = true
    await until @latest_cue != cue
  }
}

task watch_output {
  run while @audio is not none

  context = @audio else return
  loop {
    @output = if context.state == :running { :awake } else { :asleep }
    _ = await context.next_statechange()
  }
}
