import test_tabs { BrowserTab, css, open_tab, wait }
import ./deck { Cue }
import ./song { Seed }
import ./speaker { Speaker }

pub data FakeSpeaker {}

pub FakeSpeaker is Speaker {
  fn load(self, _seed: Seed) {}
  fn follow(self, _cue: Cue) {}
}

// What the speaker was last told to play.
pub fn heard() -> Cue { Speaker.follow.calls.last()?.args.cue else Cue {} }

// Where the cassette is drawn. Its transform begins "translate(X Y)".
pub fn position(tab: BrowserTab) -> (F64, F64) {
  transform = tab.attribute(css("#hero"), "transform") else panic("the cassette has no transform")
  [x, y, ..] = transform.replace("translate(", "").replace(")", "").words().list()[..]
    else panic("the transform has another form")
  (x.to_float() else panic("x is a number"), y.to_float() else panic("y is a number"))
}

pub fn start_game() -> BrowserTab {
  tab = open_tab("/?song=1")
  tab.click("Play")
  tab
}

// Falls from the first lamp, catches it again with the brake on, and then lets go of both keys.
pub fn catch_hard(tab: BrowserTab) {
  tab.key_down("space")
  wait(1s)
  tab.key_up("space")
  wait(700ms)
  tab.key_down("down")
  tab.key_down("space")
  wait(900ms)
  tab.key_up("space")
  tab.key_up("down")
}
