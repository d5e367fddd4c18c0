// Prints a WAV file of a synthetic speaker, who reads each word of words.txt three times.

import io
import ../src/audio { Span }
import ./studio { Studio }

const rate = 44_100
const word_list: [u8] = embed "words.txt"

// A take at -3 dB clips.
const levels = [[-22.0, -14.0, -20.0], [-3.0, -22.0, -16.0], [-26.0, -30.0, -29.0]]

fn main() {
  var studio = Studio(rate), said = List<Span>()
  for at, word in word_list.utf8_lossy().lines() {
    said += studio.read(word, levels[at % levels.size])
  }

  // Something rustles during the last word's loudest take.
  loudest = said[said.size - 2]
  studio.add_hiss(Span { start: loudest.start - rate / 5, end: loudest.end + rate / 5 }, -40.0)
  studio.add_room()
  io.write_stdout(wav(studio.samples()))
}

fn wav(samples: [i16]) -> List<u8> {
  bytes = u32(2 * samples.size)
  var file = concat(["RIFF", (36 + bytes).le_bytes(), "WAVEfmt "])
  file.put_le32(16)  // The format's size.
  file.put_le16(1)   // PCM.
  file.put_le16(1)   // Channels.
  file.put_le32(rate)
  file.put_le32(2 * rate)  // Bytes per second.
  file.put_le16(2)         // Bytes per sample.
  file.put_le16(16)        // Bits per sample.
  file.extend("data")
  file.put_le32(bytes)
  for sample in samples { file.put_le16(u16.wrap(sample)) }
  file
}
