// Plays tones with Web Audio, unless the person has turned the sound off.
import browser
import storage
import ./score { Tone }

live setting = storage.slot("sound", true, on.outside_change: hush_if_off())
pub live is_on = @setting.value

// A browser allows sound only after a click or a key press, so this is made for the first move.
var audio: AudioContext? = none

// While the sound is off, there's nothing that could make one.
tested claim @is_on or @audio is none

pub fn toggle() {
  @setting.set(not @is_on)
  hush_if_off()
}

// Tones are scheduled seconds ahead, and closing their context cuts them all short.
action hush_if_off() {
  overlap if running

  if @is_on { return }
  context = @audio.take() else return

  // Closing would make a resume that's still waiting fail.
  wake.stop()
  await context.close()
}

pub fn play(tones: [Tone]) {
  if not @is_on { return }
  if @audio is none and window.supports("AudioContext") { @audio = AudioContext() }
  context = @audio else return
  if context.state == :suspended { wake(context) }
  for tone in tones { schedule(context, tone) }
}

// Some browsers hold the sound back if the first move was the page's own.
action wake(context: AudioContext) {
  restart if running

  await context.resume()
}

fn schedule(context: AudioContext, tone: Tone) {
  start = context.current_time + tone.delay
  voice = OscillatorNode(context, type: if tone.resonance is none { :sine } else { :sawtooth })
  voice.frequency.set_value_at_time(tone.pitches[0], start)
  for index in 1..tone.pitches.size {
    fraction = F64(index) / F64(tone.pitches.size - 1)
    voice.frequency.linear_ramp_to_value_at_time(
      tone.pitches[index],
      start + tone.length * fraction,
    )
  }

  envelope = GainNode(context, gain: 0)
  envelope.gain.set_value_at_time(0, start)
  envelope.gain.linear_ramp_to_value_at_time(tone.volume, start + tone.length / 5.0)
  envelope.gain.linear_ramp_to_value_at_time(0, start + tone.length)

  filter =
    BiquadFilterNode(context, type: :bandpass, q: 3, frequency: tone.resonance else tone.pitches[0])
  voice.connect(filter)
  filter.connect(envelope)
  envelope.connect(context.destination)
  voice.start(start)
  voice.stop(start + tone.length)
}
