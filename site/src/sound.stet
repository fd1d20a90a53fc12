// Small glassy notes, which are made as they're needed.
import browser
import storage
import ./board { board }
import ./sign { Sign, count_right }
import ./stack { Stack }

live muted_slot = storage.slot("muted", false)

pub live is_muted = @muted_slot.value

// A browser allows sound only after a press, so this is made for the first note.
var audio: AudioContext? = none

// A pentatonic scale, in semitones above the lowest note.
const scale = [0, 2, 4, 7, 9, 12, 14, 16, 19]
const lowest_hertz = 392.0

pub fn toggle() { @muted_slot.set(not @is_muted) }

// A puzzle ticks at each step, even within a drag, and has a fanfare for a move that leaves it lit.
pub helper chiming(window: board, target: Sign) {
  pub fn hear_move(before: Stack, after: Stack) {
    // A lock changes no light, so it makes no sound.
    if after.films != before.films and target.is_lit_by(after) { fanfare() }
  }

  task tick_at_each_step {
    loop {
      heard = window.shown.films
      await until window.shown.films != heard

      // Another tab's move leaves no history here, and has been sounded there.
      is_ours = window.has_gesture or window.can_undo or window.can_redo
      if is_ours { tick(count_right(target.patches, window.pane)) }
    }
  }
}

// The note climbs as more patches come right.
fn tick(patches_right: Size) { ring(min(patches_right, scale.size - 1), 0, 0.14) }

fn fanfare() {
  for i, degree in [0, 2, 3, 5, 7] { ring(degree, 0.1 * F64(i + 1), 1.6) }
}

fn ring(degree: Size, delay: F64, seconds: F64) {
  if @is_muted { return }
  if @audio is none and window.supports("AudioContext") { @audio = AudioContext() }
  context = @audio else return
  start = context.current_time + delay
  tone = OscillatorNode(context, frequency: lowest_hertz * (F64(scale[degree]) / 12.0).exp2())
  volume = GainNode(context)
  volume.gain.set_value_at_time(0, start)
  volume.gain.linear_ramp_to_value_at_time(0.08, start + 0.005)
  volume.gain.exponential_ramp_to_value_at_time(0.0005, start + seconds)
  tone.connect(volume)
  volume.connect(context.destination)
  tone.start(start)
  tone.stop(start + seconds)
}
