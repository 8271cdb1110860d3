// The instruments: the tension and the brake, the pitch, and where the tape is.
import ./reel { Band, Pitch }
import ./run { Run }
import ./tape { Tape }

// The gauge's own units are grams, and it ends here.
const full_scale = 170

pub table word_for(pitch: Pitch) -> Str {
  :rewinding => "Rewinding"
  :stopped   => "Stopped"
  :flat      => "Flat"
  :in_tune   => "In tune"
  :sharp     => "Sharp"
}

// How far a tension is from the right of the main gauge, which has a margin of 2 at each end.
fn percent_from_end(tension: Int) -> F64 {
  100.0 * F64(full_scale + 2 - min(tension, full_scale)) / F64(full_scale + 4)
}

pub view Gauges(run: Run) {
  <section class="gauges panel" aria-label="Gauges">
    <p class="readings">
      <span id="tension" class.over={run.tension > run.tape.limit()}>
        "Tension " <b>"{run.tension} g"</b>
      </span>
      <span id="pitch" class="pitch-{run.reel.pitch().name}">
        "{word_for(run.reel.pitch())} " <b>"{run.reel.speed.abs().to_fixed(2)}×"</b>
      </span>
      <span id="limit">"Creases over " <b>"{run.tape.limit()} g"</b></span>
    </p>
    <p class="flag">
      if run.mark() is some(worst) {
        <b id="worst" style.right="{percent_from_end(worst)}%">"{worst} g"</b>
      }
    </p>
    <svg
      id="gauge"
      viewBox="-2 -1 {full_scale + 4} 12"
      preserveAspectRatio="none"
      aria-hidden="true"
    >
      <TensionBar
        tension={run.tension}
        band={run.green()}
        limit={run.tape.limit()}
        mark={run.mark()}
      />
    </svg>
    <Lengths reels={run.tape}/>
  </section>
}

// The song comes into tune, and stays there, while the needle is in the green band.
pub view TensionBar(tension: Int, band: Band, limit: Int, mark: Int? = none) {
  <rect class="track" width={full_scale} y="1.5" height="7"/>
  <rect
    class="band"
    x={band.low.to_fixed(1)}
    width={(band.high - band.low).to_fixed(1)}
    y="1.5"
    height="7"
  />
  <rect class="too-hard" x={limit} width={full_scale - limit} y="1.5" height="7"/>
  if mark is some(worst) { <path class="mark" d="M {min(worst, full_scale)} -1 v 12"/> }
  <path class="needle" d="M {min(tension, full_scale)} -1 v 12"/>
}

view Lengths(reels: Tape) {
  live lengths = reels.in_centimeters()

  <p id="lengths">
    "Left reel " <b>{@lengths.supply}</b>
    " + air " <b>{@lengths.air}</b>
    " + right reel " <b>{@lengths.take_up}</b>
    " = " <b>{@lengths.supply + @lengths.air + @lengths.take_up}</b> " cm"
  </p>
}
