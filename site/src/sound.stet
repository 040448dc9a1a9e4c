// Soft chimes, made as they're needed. Each kind has its own notes from one pentatonic scale, so
// that any tide sounds well.
import storage
import ./picture/motion { travel_time }
import ./rules/larvae { Larva }
import ./rules/reef { Kind }
import ./speaker { Speaker }

const scale = [0, 2, 4, 7, 9]
const middle_c = 261.63

live saved = storage.slot("is_muted", false)
pub live is_muted = @saved.value

pub fn toggle() { @saved.set(not @is_muted) }

// Chimes are scheduled seconds ahead, and another tab can turn the sound off too.
task hush_when_muted {
  run while @is_muted

  Speaker.hush()
}

// Each larva that settles rings as it lands, a little after the one before.
pub fn ring_tide(larvae: [Larva]) {
  landings = larvae.filter(larva => larva.fate == :settles)
  loudness = 0.12 / F64(max(1, landings.size)).sqrt()
  for i, larva in landings {
    ring(lowest_note(larva.kind) + i % 3, travel_time(larva.distance) + 0.03 * F64(i), loudness)
  }
}

pub fn ring_restored() {
  for i, note in [0, 2, 3, 5, 7, 8, 10] { ring(note, 1.0 + 0.11 * F64(i), 0.08) }
}

fn lowest_note(kind: Kind) -> Int { 2 * kind.range - 2 }

fn frequency_of(note: Int) -> F64 {
  semitones = 12 * (note / scale.size) + scale[note % scale.size]
  middle_c * (F64(semitones) / 12.0).exp2()
}

expect frequency_of(4).is_near(440.0, 0.1) and frequency_of(9).is_near(880.0, 0.1)

fn ring(note: Int, delay: F64, loudness: F64) {
  claim if old @is_muted { Speaker.play never called }

  if not @is_muted { Speaker.play(frequency_of(note), delay, loudness) }
}
