// Estimates the room's noise, and follows it as it changes during a session.

import ./audio { Span }
import ./bands { Powers, band_count, frame_ms }
import ./stretches { block_frames, least_power, shortest_pause_blocks, silence }
import ./thresholds { longest_echo_ms }

// Five seconds of reading always has some pauses in it.
const window_blocks = 50

// The room is never 6 dB quieter than its noise, in any band.
const noise_range = 4.0

pub type Room { noise_by_block: List<Powers>, faintest_sound: Powers }

pub fn Room.estimate(frames: [Powers]) -> Room {
  blocks = stretches.measure_blocks(frames)
  found = stretches.find(frames, blocks)
  is_heard = stretches.mark_heard(found, blocks.size)
  var heard = List<Powers>()
  for at, block in blocks {
    if is_heard[at] { heard.push(block) }
  }

  var noise_by_block = List<Powers>(), heard_so_far = 0
  for at in 0..blocks.size {
    // When a fan starts or stops, the noisier side counts, or the fan would be taken for speech.
    before = noise_in_window(heard, heard_so_far - window_blocks)
    after = noise_in_window(heard, heard_so_far)
    noise_by_block.push(bands.louder_of(before, after))
    if is_heard[at] { heard_so_far += 1 }
  }

  // A stretch with no pause was given the noise of other times, which is wrong if it's ever
  // quieter.
  for stretch in found {
    Span { start, end } = stretch.blocks
    if is_heard[start..end].has(true) { continue }
    quietest = bands.quietest(blocks[start..end])
    if bands.rises_above(noise_by_block[start], quietest, noise_range) {
      noise_by_block[max(start - 1, 0)..min(end + 1, blocks.size)].fill(silence)
    }
  }

  Room { noise_by_block, faintest_sound: stretches.faintest_sound(frames) }
}

pub fn Room.noise_at(self, frame: Size) -> Powers { @noise_by_block[frame / block_frames] }

// Where only silence is left of the room, it's still under the words, and may be as loud as the
// faintest sound in them. Otherwise it would count against just the takes that held a gate open.
pub fn Room.noise_under_speech_at(self, frame: Size) -> Powers {
  if @noise_at(frame) == silence { @faintest_sound } else { @noise_at(frame) }
}

// Returns each band's tenth percentile, but no more than its quietest pause, since long words leave
// less than a tenth in pauses. A window that overhangs the recording is moved inside it.
fn noise_in_window(blocks: [Powers], wanted_start: Int) -> Powers {
  start = max(min(wanted_start, blocks.size - window_blocks), 0)
  window = blocks[start..].first_items(window_blocks)

  // The pause isn't looked for in the tenth at each end, where a recording may fade in or out.
  tenth = window.size / 10
  pause = quietest_pause(window[tenth..window.size - tenth])

  var noise = [least_power; band_count]
  for band in 0..band_count {
    powers = window.map(block => block[band]).sorted_by(power => power)
    noise[band] = max(min(powers[tenth], pause[band]), least_power)
  }

  noise
}

// Returns the least power that each band stays under for as long as a pause, which is infinite if
// there are too few blocks.
fn quietest_pause(blocks: [Powers]) -> Powers {
  var peaks = List<Powers>()
  for end in shortest_pause_blocks..=blocks.size {
    peaks.push(bands.loudest(blocks[end - shortest_pause_blocks..end]))
  }

  bands.quietest(peaks)
}

// A bare room's echo starts 10 dB below the sound, and has died away when it's fallen by 60 dB.
const echo_start = 0.1
const echo_decay_per_frame = F64(10).pow(-6.0 * F64(frame_ms) / F64(longest_echo_ms))

// An echo wavers, but it doesn't come back 12 dB louder than it has been for 40 ms.
const echo_swell = 16.0
const lull_frames = 40 / frame_ms

// Returns, for each frame, the most power that could be an echo of the frames before it.
//
// Few rooms are bare, so an echo is cut short where it's heard to die away. Otherwise a faint
// consonant would pass for it. A knock's echo runs its course, since a take's start doesn't move to
// save a consonant from a knock.
pub fn loudest_echoes(frames: [Powers], may_be_knock: fn(Size) -> Bool) -> List<Powers> {
  var echoes = List<Powers>(), echo = [0.0; band_count], is_of_knock = [false; band_count]
  for at, frame in frames {
    echoes.push(echo)
    lately = bands.mean(frames[..at + 1].last_items(lull_frames))
    for band in 0..band_count {
      echo[band] *= echo_decay_per_frame
      if frame[band] * echo_start > echo[band] {
        echo[band] = frame[band] * echo_start
        is_of_knock[band] = may_be_knock(at)
      } else if not is_of_knock[band] {
        echo[band] = min(echo[band], echo_swell * lately[band])
      }
    }
  }

  echoes
}
