// Gives the choir its notes.
import ./choice
import ./current
import ./speaker { Speaker }

const note_length = 700ms
const chord_length = 2s

pub var sounding: List<Int> = []

pub live starting_pitches = current.plan.parts.filter_map(
  part => part.first_note.map(first => choice.sheet.transposed(first).pitch())
)

// The A above middle C, which is pitch 69, is tuned to 440 Hz.
fn hertz(pitch: Int) -> F64 { 440.0 * 2.0.pow(F64(pitch - 69) / 12.0) }

fn hold(pitches: List<Int>, length: Duration) {
  @sounding = pitches
  for pitch in pitches { Speaker.play(hertz(pitch), F64(length.ms()) / 1000.0) }
  await sleep(length)
  @sounding = []
}

// Plays the pitches from the lowest up, and then together.
pub action play(pitches: List<Int>) {
  restart if running

  @sounding = []
  rising = pitches.sorted()
  for pitch in rising { await hold([pitch], note_length) }
  if rising.size > 1 { await hold(rising, chord_length) }
}

// The notes of a key that's no longer showing would mislead the choir.
task stop_when_the_notes_change {
  restart on @starting_pitches

  play.stop()
  @sounding = []
}
