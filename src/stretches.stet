// Finds where the room can still be heard, in a recording that has digital silence from a recorder,
// an editor or a noise gate. Positions here count blocks.

import ./audio { Span, runs }
import ./bands { Powers, band_count, frame_ms, low_band, rises_above }
import ./thresholds { is_loud_as_vowel, longest_consonants_ms, vowel_margin }

// Noise is measured in blocks that are short enough to fit in the pause between two takes.
const block_ms = 100
pub const block_frames = block_ms / frame_ms

// Even with many suffixes, a word lasts no more than three seconds.
const longest_word_blocks = 30

// A closure leaves at least this long with only the room to be heard.
const closure_frames = 50 / frame_ms

// A pause stays within 6 dB of its quietest for 300 ms.
pub const shortest_pause_blocks = 3
const pause_range = 4.0

// No run of soft syllables is 20 dB below the stressed one.
const syllable_range = 100.0

// About the power of the smallest step of a sample. Anything weaker is digital silence.
pub const least_power = 1e-10
pub const silence: Powers = [least_power; band_count]

// Returns each block's mean powers, or `silence` if any of it is digital silence.
pub fn measure_blocks(frames: [Powers]) -> List<Powers> {
  frames.chunks(block_frames).map(block => {
    if block.any(is_silent) { silence } else { bands.mean(block) }
  })
}

fn is_silent(frame: Powers) -> Bool { bands.total(frame) < least_power }

// The blocks from one silence to the next.
pub type Stretch { pub blocks: Span, pauses: List<Pause> }

// A pause isn't sure if it could be part of a word whose real pauses were silenced.
type Pause { start: Size, is_sure: Bool }

pub fn find(frames: [Powers], blocks: [Powers]) -> List<Stretch> {
  runs(Span { start: 0, end: blocks.size }, 1, at => blocks[at] != silence).map(span => {
    Stretch { blocks: span, pauses: first_pauses(frames, blocks, span) }
  })
}

// Returns, for each block, whether to look for the room in it. Silence says nothing about the room,
// and nor does a word that has no pause left. The marked blocks have a pause between every two
// words, as a recording with no silence does.
pub fn mark_heard(stretches: [Stretch], block_count: Size) -> List<Bool> {
  paused = stretches.filter(stretch => stretch.has_sure_pause() or not stretch.pauses.is_empty())
  are_pauses_usual = 2 * total_size(paused) > total_size(stretches)

  var is_heard = List.filled(block_count, false)
  for stretch in paused {
    if not (stretch.has_sure_pause() or are_pauses_usual) { continue }

    Span { start, end } = stretch.blocks
    from = if start > 0 and stretch.pauses.first() is some(pause) { pause.start } else { start }
    is_heard[from..end].fill(true)
  }

  // If no pause is left to hear the room in, silence is what it sounds like.
  if not is_heard.has(true) { is_heard.fill(true) }
  is_heard
}

fn total_size(stretches: [Stretch]) -> Int { stretches.sum(stretch => stretch.blocks.size()) }

// A stretch that's too long for one word has a pause, even if its noise is too unsteady to show it.
fn Stretch.has_sure_pause(self) -> Bool {
  @blocks.size() > longest_word_blocks or @pauses.any(pause => pause.is_sure)
}

// Returns a stretch's pauses as far as the one after its first word, since the room may change
// later. A pause stays near the quietest for longer than a closure does, and a voice is heard above
// it.
fn first_pauses(frames: [Powers], blocks: [Powers], stretch: Span) -> List<Pause> {
  end = min(stretch.start + longest_word_blocks + 2 * shortest_pause_blocks, stretch.end)
  opening = Span { start: stretch.start, end }
  floor = bands.quietest(blocks[opening.start..opening.end])
  voices = runs(opening, 1, at => is_loud_as_vowel(blocks[at], floor))
  if voices.is_empty() { return [] }

  voiced = Span { start: voices[0].start, end: voices[voices.size - 1].end }
  loudest = bands.loudest(blocks[voiced.start..voiced.end])[low_band]

  lulls =
    runs(opening, shortest_pause_blocks, at => not rises_above(blocks[at], floor, pause_range))
  var pauses = List<Pause>()
  for lull in lulls {
    // A run of soft syllables can be as long and steady as a pause, but it's nearer to the voice.
    level = bands.mean(blocks[lull.start..lull.end])
    depth = loudest / level[low_band]
    if depth <= vowel_margin { continue }

    // So can the breath of "chh". But that opens its word, or else a closure beside it is quieter.
    may_be_breath = lull.size() <= longest_consonants_ms / block_ms
    opens_word = may_be_breath and stretch.start > 0 and lull.end <= voiced.start
    ends_word = may_be_breath and stretch.end < blocks.size and lull.start >= voiced.end
    word_end = if ends_word { lull.end } else { voiced.end }
    word = frames[voiced.start * block_frames..min(word_end * block_frames, frames.size)]
    if opens_word or (may_be_breath and rises_above(level, quietest_moment(word), pause_range)) {
      continue
    }

    pauses.push(Pause { start: lull.start, is_sure: depth > syllable_range and not ends_word })
  }

  pauses
}

// Returns each band's least power over as long as a closure, leaving out digital silence.
pub fn faintest_sound(frames: [Powers]) -> Powers {
  sounds = runs(Span { start: 0, end: frames.size }, 1, at => not is_silent(frames[at]))
  faintest = bands.quietest(sounds.map(sound => quietest_moment(frames[sound.start..sound.end])))
  if bands.total(faintest).is_finite() { faintest } else { silence }
}

// Returns each band's least power over as long as a closure, which is infinite if there are too few
// frames.
fn quietest_moment(frames: [Powers]) -> Powers {
  count = max(frames.size - closure_frames + 1, 0)
  bands.quietest(List.filled_by(count, at => bands.mean(frames[at..at + closure_frames])))
}
