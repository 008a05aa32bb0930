// The music box's tune, which goes wrong along with the toys.
import ./drive { Outcome }

// This is "Pop Goes the Weasel", with a character for each beat.
const melody = "c.cd.degec.Gc.cd.de..c.Gc.cd.degec..a..d.fe..c.."

// The pitch in hertz, or none for a rest. A backward toy plays the tune from its end, and one that
// doesn't turn puts it out of key.
pub fn note(beat: Int, outcomes: [Outcome]) -> F64? {
  place = if outcomes.has(:backward) { -1 - beat } else { beat }
  hertz = try frequency(melody[place.floor_mod(melody.size)])
  is_sour = (outcomes.has(:skipping) or outcomes.has(:idle)) and beat % 2 == 1
  if is_sour { hertz * 0.92 } else { hertz }
}

table frequency(letter: u8) -> F64? {
  'G'  => 392.0
  'c'  => 523.25
  'd'  => 587.33
  'e'  => 659.26
  'f'  => 698.46
  'g'  => 783.99
  'a'  => 880.0
  else => none
}
