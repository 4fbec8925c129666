// The sound of the bells. Each trade has its own note, which rings more often the louder its bell.
import browser
import ../art/bells { uproar }
import ../life/census { TradeCount }
import ../rules/trades { Trade }

// A pentatonic scale, in hertz, so that any jumble of them is in tune.
table note_of(trade: Trade) -> F64 {
  :cooking  => 1046.5
  :dishes   => 1318.5
  :beds     => 1174.7
  :laundry  => 880.0
  :stoking  => 523.3
  :sweeping => 784.0
}

// A bell's first overtone is this many times its note.
const overtone = 2.76

pub var is_on = false

// A browser allows sound only after a click or a key press, so this is made then.
var audio: AudioContext? = none

pub fn toggle() {
  if @audio is none and window.supports("AudioContext") { @audio = AudioContext() }
  @is_on = not @is_on
}

// Rings the bells for the next half second.
pub fn ring(counts: [TradeCount]) {
  context = @audio else return
  for count in counts {
    clamor = min(F64(count.loudness) / F64(uproar), 1.1)
    for beat in 0..4 {
      if F64(Random.below(1000)) / 1000.0 >= chance_of_stroke(clamor) { continue }
      at = context.current_time + F64(beat) * 0.125 + F64(Random.below(40)) / 1000.0
      strike(context, note_of(count.trade), 0.04 * clamor, at, 1.2)
      strike(context, note_of(count.trade) * overtone, 0.012 * clamor, at, 0.35)
    }
  }
}

fn chance_of_stroke(clamor: F64) -> F64 { clamor * 0.04 + clamor.powi(8) * 0.7 }

fn strike(context: AudioContext, frequency: F64, volume: F64, at: F64, seconds: F64) {
  (tone, fader) = (OscillatorNode(context, frequency: frequency), GainNode(context))
  fader.gain.set_value_at_time(volume, at)
  fader.gain.exponential_ramp_to_value_at_time(0.0001, at + seconds)
  tone.connect(fader)
  fader.connect(context.destination)
  tone.start(at)
  tone.stop(at + seconds)
}

expect chance_of_stroke(0.0) == 0.0 and chance_of_stroke(0.5) < 0.03 and chance_of_stroke(1.0) > 0.7
