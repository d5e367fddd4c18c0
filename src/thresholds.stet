// The facts about speech that several modules rely on. A threshold that only one module uses is at
// the top of that module. A margin or a range is a ratio of two powers.

import ./bands { Powers, low_band }

// The longest silence inside a word, where the mouth or the throat is closed.
pub const longest_closure_ms = 250

// The most that consonants last, before a word's first vowel, between two, or after its last.
pub const longest_consonants_ms = 600

// An echo dies away within a second.
pub const longest_echo_ms = 1_000

// A knock is 5 dB above the loudest vowel.
pub const knock_margin = 3.16

// A vowel is 12 dB above the room.
pub const vowel_margin = 16.0

pub fn is_loud_as_vowel(sound: Powers, noise: Powers) -> Bool {
  sound[low_band] > vowel_margin * noise[low_band]
}
