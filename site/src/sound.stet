// The game's sounds, which are all made from plain tones.
import browser
import storage
import ./game
import ./rules/cues { Cue, Tally }

live muted = storage.slot("muted", false, shows_notice: false)
pub live is_muted = @muted.value
pub live has_save_failed = @muted.has_failed

// A browser allows sound only after a click or a key press, so this is made for the first sound.
var audio: AudioContext? = none

pub fn toggle() { @muted.set(not @is_muted) }

task listen {
  run while game.is_running and not @is_muted

  var before = tally()
  loop {
    _ = await Window.next_frame()
    now = tally()
    for cue in now.cues_since(before) { play(cue) }
    before = now
  }
}

fn tally() -> Tally {
  if game.voyage is some(voyage) { Tally.of_voyage(voyage) } else { Tally.of_haul(game.haul) }
}

// A tone slides from one pitch to another as it fades. Its times are in seconds.
data Tone { wave: OscillatorType, from: F64, to: F64, volume: F64, length: F64, delay: F64 = 0.0 }

fn play(cue: Cue) {
  if @audio is none and window.supports("AudioContext") { @audio = AudioContext() }
  context = @audio else return
  for tone in tones_of(cue, F64(Random.below(40))) { sound_tone(context, tone) }
}

// `jitter` keeps a sound that's repeated from droning.
fn tones_of(cue: Cue, jitter: F64) -> List<Tone> {
  match cue {
    :footstep => [Tone { wave: :sine, from: 110.0 + jitter, to: 55.0, volume: 0.12, length: 0.07 }]
    :scrape => [
      Tone { wave: :sawtooth, from: 62.0 + jitter, to: 48.0, volume: 0.07, length: 0.14 },
      Tone { wave: :square, from: 520.0 + 9.0 * jitter, to: 380.0, volume: 0.012, length: 0.08 },
    ]
    :crack => [Tone { wave: :square, from: 900.0, to: 45.0, volume: 0.12, length: 0.18 }]
    :bell => [note(880.0, 0.0), note(1320.0, 0.08)]
    :fanfare => [note(523.0, 0.0), note(659.0, 0.12), note(784.0, 0.24), note(1047.0, 0.36)]
    :gurgle => List.filled_by(7, bubble => {
      pitch = 330.0 - 34.0 * F64(bubble)
      Tone {
        wave: :sine,
        from: pitch,
        to: 2.0 * pitch,
        volume: 0.18,
        length: 0.14,
        delay: 0.16 * F64(bubble),
      }
    })
  }
}

fn note(pitch: F64, delay: F64) -> Tone {
  Tone { wave: :triangle, from: pitch, to: pitch, volume: 0.16, length: 0.6, delay }
}

fn sound_tone(context: AudioContext, tone: Tone) {
  start = context.current_time + tone.delay
  end = start + tone.length
  oscillator = OscillatorNode(context, type: tone.wave)
  oscillator.frequency.set_value_at_time(tone.from, start)
  oscillator.frequency.exponential_ramp_to_value_at_time(tone.to, end)
  fader = GainNode(context)
  fader.gain.set_value_at_time(tone.volume, start)
  fader.gain.exponential_ramp_to_value_at_time(0.001, end)
  oscillator.connect(fader)
  fader.connect(context.destination)
  oscillator.start(start)
  oscillator.stop(end)
}
