// Estimates the room's noise, and follows it as it changes during a session.

import ./bands { Powers, band_count, frame_ms, low_band }

// Noise is measured in blocks that are short enough to fit in the pause between two takes.
const block_frames = 100 / frame_ms

// Five seconds of reading always has some pauses in it.
const window_blocks = 50

// Even with many suffixes, a word lasts no more than three seconds.
const longest_word_blocks = 30

// A pause stays within 6 dB of its quietest for 300 ms.
const shortest_pause_blocks = 3
const pause_range = 4.0

// A vowel is 12 dB above the room.
pub const vowel_margin = 16.0

// About the power of the smallest step of a sample. Anything weaker is digital silence.
const least_power = 1e-10

pub type Room { noise_by_block: List<Powers> }

// A block's mean powers, and whether any of it is digital silence.
type Block { powers: Powers, has_silence: Bool }

pub fn Room.estimate(frames: [Powers]) -> Room {
  blocks = frames.chunks(block_frames).map(block => Block {
    powers: bands.mean(block),
    has_silence: block.any(frame => bands.total(frame) < least_power),
  })

  // Digital silence from a recorder or an editor says nothing about the room. But if a noise gate
  // has left no pauses to hear the room in, silence is what they sound like.
  is_gated = not has_audible_pauses(blocks)
  heard = blocks.filter(block => is_gated or not block.has_silence).map(block => block.powers)

  var noise_by_block = List<Powers>(), heard_so_far = 0
  for block in blocks {
    // When a fan starts or stops, the noisier side counts, or the fan would be taken for speech.
    before = noise_in_window(heard, heard_so_far - window_blocks)
    after = noise_in_window(heard, heard_so_far)
    noise_by_block.push(bands.louder_of(before, after))
    if is_gated or not block.has_silence { heard_so_far += 1 }
  }

  Room { noise_by_block }
}

pub fn Room.noise_at(self, frame: Size) -> Powers { @noise_by_block[frame / block_frames] }

// Whether most of the sound is in stretches, between one silence and the next, that have a pause.
fn has_audible_pauses(blocks: [Block]) -> Bool {
  var with_pause = 0, without_pause = 0
  for stretch in blocks.split_where(block => block.has_silence) {
    if has_pause(stretch.map(block => block.powers)) {
      with_pause += stretch.size
    } else {
      without_pause += stretch.size
    }
  }

  with_pause > without_pause
}

// A stretch has a pause if it's too long for one word, or if it stays near its quietest for longer
// than a closure does and a voice is heard above that.
fn has_pause(stretch: [Powers]) -> Bool {
  if stretch.size > longest_word_blocks { return true }

  floor = bands.quietest(stretch)
  has_voice = stretch.any(block => block[low_band] > vowel_margin * floor[low_band])
  lulls = stretch.split_where(block => any band in 0..band_count {
    block[band] > pause_range * floor[band]
  })

  has_voice and lulls.any(lull => lull.size >= shortest_pause_blocks)
}

// Returns each band's tenth percentile, but no more than its quietest pause, since long words leave
// less than a tenth in pauses. A window that overhangs the recording is moved inside it.
fn noise_in_window(blocks: [Powers], wanted_start: Int) -> Powers {
  start = max(min(wanted_start, blocks.size - window_blocks), 0)
  window = blocks[start..].first_items(window_blocks)

  // The pause isn't looked for in the tenth at each end, where a recording may fade in or out.
  tenth = window.size / 10
  pause = quietest_pause(window[tenth..window.size - tenth])

  var noise = [least_power; band_count]
  for band in 0..band_count {
    powers = window.map(block => block[band]).sorted_by(power => power)
    noise[band] = max(min(powers[tenth], pause[band]), least_power)
  }

  noise
}

// Returns the least power that each band stays under for as long as a pause, which is infinite if
// there are too few blocks.
fn quietest_pause(blocks: [Powers]) -> Powers {
  var peaks = List<Powers>()
  for end in shortest_pause_blocks..=blocks.size {
    var peak = [0.0; band_count]
    for block in blocks[end - shortest_pause_blocks..end] { peak = bands.louder_of(peak, block) }
    peaks.push(peak)
  }

  bands.quietest(peaks)
}

// A bare room's echo starts 10 dB below the sound, and falls by 60 dB in a second.
const echo_start = 0.1
const echo_decay_per_frame = F64(10).pow(-6.0 * F64(frame_ms) / 1_000.0)

// An echo wavers, but it doesn't come back 12 dB louder than it has been for 40 ms.
const echo_swell = 16.0
const lull_frames = 40 / frame_ms

// Returns, for each frame, the most power that could be an echo of the frames before it.
//
// Few rooms are bare, so an echo is cut short where it's heard to die away. Otherwise a faint
// consonant would pass for it. A knock's echo runs its course, since a take's start doesn't move to
// save a consonant from a knock.
pub fn loudest_echoes(frames: [Powers], may_be_knock: fn(Size) -> Bool) -> List<Powers> {
  var echoes = List<Powers>(), echo = [0.0; band_count], is_of_knock = [false; band_count]
  for at, frame in frames {
    echoes.push(echo)
    lately = bands.mean(frames[..at + 1].last_items(lull_frames))
    for band in 0..band_count {
      echo[band] *= echo_decay_per_frame
      if frame[band] * echo_start > echo[band] {
        echo[band] = frame[band] * echo_start
        is_of_knock[band] = may_be_knock(at)
      } else if not is_of_knock[band] {
        echo[band] = min(echo[band], echo_swell * lately[band])
      }
    }
  }

  echoes
}
