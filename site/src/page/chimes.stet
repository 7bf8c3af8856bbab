// The page's sound, which is off until the viewer asks for it. The glass rings, and each story has
// its own note, which sounds when a circle learns it.
import browser
import ../rules/ids { story_count }
import ./report { Report }

// A pentatonic scale, in hertz, so that any of the notes sound well together.
const notes: [F64; story_count] = [293.66, 329.63, 392.0, 440.0, 493.88, 587.33, 659.26, 783.99]

pub var is_on = false

// A browser allows sound only after a click or a key press, so this is made when it's turned on.
var audio: AudioContext? = none

pub fn toggle() {
  @is_on = not @is_on
  if @audio is none and window.supports("AudioContext") { @audio = AudioContext() }
}

// A glass's overtones aren't in tune with each other, which is what makes it sound like glass.
pub fn ring_glass() {
  for tap in 0..3 {
    delay = F64(tap) * 0.22
    strike(1568.0, 0.09, 1.8, delay)
    strike(3637.0, 0.03, 0.7, delay)
  }
}

pub fn mark_learning(before: Report, after: Report) {
  for (story, learners) in after.learners_since(before) {
    if learners >= 3 {
      strike(notes[story], min(F64(learners) * 0.008, 0.1), 2.5, 0.0)
    }
  }
}

fn strike(frequency: F64, loudness: F64, seconds: F64, delay: F64) {
  if not @is_on { return }
  context = @audio else return
  start = context.current_time + delay
  tone = OscillatorNode(context, frequency: frequency)
  volume = GainNode(context)
  volume.gain.set_value_at_time(0.0, start)
  volume.gain.linear_ramp_to_value_at_time(loudness, start + 0.008)
  volume.gain.exponential_ramp_to_value_at_time(0.0001, start + seconds)
  tone.connect(volume)
  volume.connect(context.destination)
  tone.start(start)
  tone.stop(start + seconds)
}
