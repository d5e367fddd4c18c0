import ../demo/studio { Band, Manner, Studio }

// Returns the speech that's found, in samples.
fn speech_in(studio: Studio, rate: Int = 16_000) -> List<Span> {
  frames = bands.measure(studio.samples(), rate)
  size = bands.frame_size(rate)
  find(bands.smooth(frames), Room.estimate(frames)).map(found => {
    Span { start: found.whole.start * size, end: found.whole.end * size }
  })
}

// All that was said is found, with no more than 30 ms to spare at either end.
fn fits(found: Span, said: Span, rate: Int = 16_000) -> Bool {
  spare = rate * 30 / 1_000
  0 <= said.start - found.start <= spare and 0 <= found.end - said.end <= spare
}

fn say_between_pauses(edit studio: Studio, word: Str, db: F64 = -20.0) -> Span {
  _ = studio.pause(400)
  said = studio.say(word, db)
  _ = studio.pause(400)
  said
}

test "breaths and pops are kept, though the room's rumble is louder" {
  rate = each(8_000, 44_100)
  var studio = Studio(rate)
  said = say_between_pauses(edit studio, each("tanta", "thanta", "t'anta", "hampiq", "ah", "sisas"))
  studio.add_room()
  found = speech_in(studio, rate)
  expect found.size == 1 and fits(found[0], said, rate)
}

test "they're kept whatever the noise happens to do" (seed: u64) {
  var studio = Studio(16_000, seed)
  said = say_between_pauses(edit studio, "q'ah")
  studio.add_room()
  found = speech_in(studio)
  expect found.size == 1 and found[0].start <= said.start and said.end <= found[0].end
}

test "a long run of consonants doesn't split a word" {
  var studio = Studio(16_000)
  said = say_between_pauses(edit studio, each("misk'i", "lap'a", "wasqha"))
  studio.add_room()
  found = speech_in(studio)
  expect found.size == 1 and fits(found[0], said)
}

test "a pop goes with the take that follows it, after only 300 ms of pause" {
  var studio = Studio(16_000), said = List<Span>()
  for _ in 0..3 {
    _ = studio.pause(300)
    said.push(studio.say("p'aq"))
  }

  _ = studio.pause(300)
  studio.add_room()
  found = speech_in(studio)
  expect found.size == 3 and every at in 0..3 { fits(found[at], said[at]) }
}

test "a click or a breath by itself isn't a take" {
  var studio = Studio(16_000)
  _ = say_between_pauses(edit studio, "p", 10.0)
  _ = say_between_pauses(edit studio, "hhh", -10.0)
  said = say_between_pauses(edit studio, "mama")
  if each(true, false) { studio.add_room() }
  found = speech_in(studio)
  expect found.size == 1 and fits(found[0], said)
}

test "a soft take is found beside a loud one" {
  var studio = Studio(16_000)
  _ = say_between_pauses(edit studio, "mama", -8.0)
  _ = say_between_pauses(edit studio, "mama", -32.0)
  studio.add_room()
  expect speech_in(studio).size == 2
}

test "noise that fills a pause doesn't join two takes" {
  var studio = Studio(16_000)
  first = say_between_pauses(edit studio, "mama")
  second = say_between_pauses(edit studio, "mama")
  studio.add_room()
  studio.add_hiss(Span { start: first.end, end: second.start }, -55.0)
  found = speech_in(studio)
  expect found.size == 2 and found[0].end == found[1].start
  expect first.end <= found[0].end <= second.start
}

test "a pop isn't given to the take before it, when noise fills the pause" (seed: u64) {
  var studio = Studio(16_000, seed)
  _ = studio.pause(700)
  first = studio.say("ah")
  _ = studio.pause(400)
  second = studio.say("t'a")
  _ = studio.pause(700)
  studio.add_room()
  studio.add_hiss(Span { start: first.start, end: second.end }, -55.0)
  found = speech_in(studio)
  expect found.size == 2 and first.end <= found[0].end and found[1].start <= second.start
}

test "an echo doesn't join two takes, or steal a pop" {
  var studio = Studio(16_000), said = List<Span>()
  word = each("t'anta", "qhapaq", "misk'i")
  for _ in 0..3 {
    _ = studio.pause(450)
    said.push(studio.say(word, -14.0))
  }

  _ = studio.pause(1_500)
  studio.add_echo(each(300.0, 600.0))
  studio.add_room()
  found = speech_in(studio)
  expect found.size == 3
  for at in 0..3 {
    expect 0 <= said[at].start - found[at].start <= 480 and said[at].end <= found[at].end
  }
}

// Says a word three times, and returns where each take lies.
fn read_thrice(
  edit studio: Studio,
  word: Str,
  db: F64,
  manner: Manner,
  pause_ms: Size,
) -> List<Span> {
  var said = List<Span>()
  _ = studio.pause(pause_ms)
  for _ in 0..3 {
    said.push(studio.say(word, db, manner))
    _ = studio.pause(pause_ms)
  }

  said
}

// These lie in the vowels' own band.
const low_consonants = Manner { consonant_band: Band { center_hz: 500.0, octaves: 0.5 } }

test "a low pop or breath doesn't pass for the echo of a vowel, in a room that has none" {
  // The pops hold the first word together, and the breath of the second follows the take before it.
  var studio = Studio(16_000)
  said = read_thrice(edit studio, each("ruqt'u", "hatun"), -20.0, low_consonants, each(350, 500))
  studio.add_hiss(studio.whole(), -68.0)
  found = speech_in(studio)
  expect found.size == 3 and every at in 0..3 { fits(found[at], said[at]) }
}

test "a take's start doesn't move to save a pop from a knock" {
  var studio = Studio(16_000)
  _ = studio.pause(700)
  studio.add_knock(studio.pause(40), 2_000.0)
  _ = studio.pause(150)
  _ = studio.say("t'", -27.0)
  said = studio.say("anta", -27.0)
  _ = studio.pause(700)
  studio.add_hiss(studio.whole(), -68.0)
  found = speech_in(studio)
  expect found.size == 1 and fits(found[0], said)
}

test "an empty room has no takes" {
  var studio = Studio(16_000)
  _ = studio.pause(each(0, 1, 5_000))
  if each(true, false) { studio.add_room() }
  expect speech_in(studio).is_empty()
}
