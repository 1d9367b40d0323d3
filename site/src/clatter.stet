// The sound of wood on wood, made from a few tones that die away at once.
import browser
import storage

// A block's overtones aren't whole multiples of its note, which is why it knocks and doesn't ring.
table Overtone | ratio: F64 | loudness: F64 | seconds: F64 {
  thud         | 0.31       | 0.16          | 0.05
  body         | 1.0        | 0.2           | 0.07
  knock        | 2.76       | 0.12          | 0.035
  click        | 5.4        | 0.08          | 0.015
}

var audio: AudioContext? = none

live setting = storage.slot("sound", true)

pub live is_on = @setting.value

pub fn toggle() {
  // The slot would store a copy of damaged text, and the page may keep nothing of the kind.
  if @setting.is_unreadable { _ = Storage.set(:local, "sound", none) }
  @setting.set(not @is_on)
  wake()
}

// A browser allows sound to start only during a click or a key press.
pub fn wake() {
  if not @is_on { return }
  if @audio is none and window.supports("AudioContext") { @audio = AudioContext() }
  resume()
}

action resume() {
  restart if running

  context = @audio else return
  if context.state != :running { await context.resume() }
}

// Each block sounds a little lower than the one above, so that the ear hears the fall too.
pub fn clack(at: Int) {
  if not @is_on { return }
  context = @audio else return
  note = 880.0 * 0.945.powi(at) + F64(Random.below(40))
  for overtone in Overtone.all { strike(context, note, overtone) }
}

fn strike(context: AudioContext, note: F64, overtone: Overtone) {
  now = context.current_time
  tone = OscillatorNode(context, frequency: note * overtone.ratio, type: :triangle)
  volume = GainNode(context)
  volume.gain.set_value_at_time(overtone.loudness, now)
  volume.gain.exponential_ramp_to_value_at_time(0.001, now + overtone.seconds)
  tone.connect(volume)
  volume.connect(context.destination)
  tone.start(now)
  tone.stop(now + overtone.seconds)
}
