// Marks the frames that may be speech, and follows the marks outward from a vowel. Positions here
// count frames.

import ./bands { Powers, band_count, frame_ms }
import ./room { loudest_echoes }
import ./thresholds
import ./track { Track }

// How many times the room's power a sound must have in some band. Noise varies most in the low
// band, since it's the narrowest.
const sound_margins = [6.0, 2.5, 2.0]
const longest_closure = thresholds.longest_closure_ms / frame_ms
const longest_consonants = thresholds.longest_consonants_ms / frame_ms

// Each mask says of every frame whether it has a sound, and each is stricter than the one before.
pub data Masks {
  // It stands out from the room's noise. It may be an echo, but it may also be a word's last breath
  // as that dies away, so this decides where a take ends.
  above_room: List<Bool>,
  // It's also louder than any echo that hasn't been heard to die away. This leads from a loud vowel
  // to the soft ones, and shows where a take would start if there were no knock before it.
  above_heard_echo: List<Bool>,
  // It's also louder than a knock's echo, which is taken to run its whole course. This decides
  // where a take starts, and which vowels belong to it.
  above_knock_echo: List<Bool>,
}

pub fn above_room(track: Track) -> List<Bool> {
  List.filled_by(track.frames.size, at => stands_out(track.frames[at], track.room.noise_at(at)))
}

// Returns, for each frame, whether it's too loud to be the room's noise or an echo.
pub fn above_echo(track: Track, may_be_knock: fn(Size) -> Bool) -> List<Bool> {
  Track { frames, room, .. } = track
  echoes = loudest_echoes(frames, may_be_knock)
  List.filled_by(frames.size, at => stands_out(frames[at], room.noise_at(at), echoes[at]))
}

fn stands_out(frame: Powers, noise: Powers, echo: Powers = [0.0; band_count]) -> Bool {
  any band in 0..band_count {
    frame[band] > max(sound_margins[band] * noise[band], echo[band])
  }
}

// Returns where the sounds that follow on from a vowel end, which is no later than `limit`.
pub fn reach_forward(mask: [Bool], vowel_end: Size, limit: Size) -> Size {
  claim vowel_end <= result <= max(vowel_end, limit)

  var end = vowel_end
  for at in vowel_end..min(limit, vowel_end + longest_consonants) {
    if at - end > longest_closure { break }
    if mask[at] { end = at + 1 }
  }

  end
}

// Returns where the sounds that lead up to a vowel start, which is no earlier than `limit`.
pub fn reach_back(mask: [Bool], vowel_start: Size, limit: Size) -> Size {
  claim min(vowel_start, limit) <= result <= vowel_start

  var start = vowel_start
  for at in reverse max(limit, vowel_start - longest_consonants)..vowel_start {
    if start - (at + 1) > longest_closure { break }
    if mask[at] { start = at }
  }

  start
}

pub fn first_marked(mask: [Bool], from: Size, to: Size) -> Size? {
  mask[from..to].find(true).map(offset => from + offset)
}
