// Digital silence, from a recorder, an editor or a noise gate.

import random
import wordtrim { Settings, Span, survey }
import ../demo/studio { Manner, Studio }
import ./helpers {
  each_seed, expect_whole_words, faint_words, fits, is_saved_whole, is_trimmed_closely, only_word,
  rate, stretch, takes_in, thump_hz,
}

// Silences a pause as an editor would, but for `left_ms` at each end.
fn silence(edit studio: Studio, pause: Span, left_ms: Size) {
  left = left_ms * rate / 1_000
  if pause.size() > 2 * left {
    studio.mute(Span { start: pause.start + left, end: pause.end - left })
  }
}

// Returns the pause before each reading, and the one after the last.
fn pauses_around(studio: Studio, said: [Span]) -> List<Span> {
  List.filled_by(said.size + 1, at => Span {
    start: said.get(at - 1)?.end else 0,
    end: said.get(at)?.start else studio.whole().end,
  })
}

// Keeps only the readings and the 200 ms after each, as a noise gate does.
fn gate(edit studio: Studio, said: [Span]) {
  for at, pause in pauses_around(studio, said) {
    studio.mute(Span { start: if at == 0 { 0 } else { pause.start + rate / 5 }, end: pause.end })
  }
}

test "digital silence after a word doesn't turn the room's noise into speech" {
  var studio = Studio(rate)
  said = studio.read("thanta", [-20.0; 3], lead_ms: 500, pause_ms: 500)
  studio.add_room()
  _ = studio.pause(2_000)
  found = takes_in(studio.samples())
  expect found.size == 3 and every at in 0..3 { fits(found[at], said[at]) }
}

type Silence = at_start | at_end | between_words | between_takes

test "every take is found whole, wherever there's digital silence and however much" (
  place: Silence,
  seed: u64,
) {
  var rng = random.new(seed)
  var studio = Studio(rate, seed)
  var said = List<Span>()
  var muted = List<Span>()
  pause_ms = rng.between(450, 700)
  for number in 0..rng.between(1, 3) {
    if place == :between_words or (place == :at_start and number == 0) {
      muted.push(studio.pause(rng.between(50, 5_000)))
    }

    word = faint_words[rng.below(faint_words.size)] + "ma".repeat(rng.below(5))
    said += studio.read(word, [-20.0; 3], lead_ms: pause_ms, pause_ms: pause_ms)
  }

  if place == :at_end { muted.push(studio.pause(rng.between(50, 5_000))) }
  if place == :between_takes { muted += pauses_around(studio, said) }

  studio.add_room()
  for span in muted { studio.mute(span) }
  found = takes_in(studio.samples())
  expect found.size == said.size
  for at, reading in said {
    expect is_saved_whole(found[at], reading) and is_trimmed_closely(found[at], reading)
  }
}

test "a word keeps its breath if only the last words' pauses were silenced" {
  var studio = Studio(rate, each_seed()), said = List<Span>()
  _ = studio.pause(1_000)
  for word in "tanta tanta tanta tanta tanta mama wawa qhari nina sara".words() {
    said += studio.read(word, [-20.0; 3], lead_ms: 0, pause_ms: 750)
    _ = studio.pause(1_250)
  }

  studio.add_room()
  left_ms = each(0, 20, 50)
  for pause in pauses_around(studio, said).last_items(12) { silence(edit studio, pause, left_ms) }
  expect_whole_words(studio, said)
}

// Some have no closure to hear the room in, and some have a breath or a hum that's as long as a
// pause.
const words_to_edit = [
  "tanta", "mama", "qhari", "saras", "sisas", "hamuh", "wasqha", "yachachiq", "chhalla", "ruqt'u",
  "hamuranallamanah",
]

type Edit = all | first_ones | last_ones | scattered

test "the groups are the same and every take is whole, whichever pauses were silenced" (
  edited: Edit,
  seed: u64,
) {
  var rng = random.new(seed), studio = Studio(rate, seed), said = List<Span>()
  manner = Manner { ..Manner.draw(edit rng), consonant_ms: rng.between(60, 250) }
  db = F64(rng.between(-20, -12))
  _ = studio.pause(1_000)
  for _ in 0..rng.between(1, 5) {
    word = words_to_edit[rng.below(words_to_edit.size)]
    said += studio.read(word, [db; 3], manner, lead_ms: 0, pause_ms: 750)
    _ = studio.pause(1_250)
  }

  studio.add_room()
  left_ms = [0, 20, 50, rng.below(100)][rng.below(4)]
  turn = rng.below(said.size + 1)
  for at, pause in pauses_around(studio, said) {
    is_silenced = match edited {
      :all => true
      :first_ones => at < turn
      :last_ones => at > turn
      :scattered => rng.below(said.size + 1) < turn
    }

    if is_silenced { silence(edit studio, pause, left_ms) }
  }

  found = survey(studio.samples(), rate, Settings {})
  expect found.groups.map(group => group.take_count) == List.filled(said.size / 3, 3)
  for at, reading in found.takes { expect is_saved_whole(reading, said[at]) }
}

test "a fan in the only pauses that weren't silenced doesn't hide a later word's breath" {
  var studio = Studio(rate, each_seed())
  var said = studio.read("mama", [-20.0; 3], pause_ms: 750)
  _ = studio.pause(1_250)
  studio.add_hiss(studio.whole(), -48.0)
  said += studio.read(each("thanta", "hamu"), [-20.0; 3], lead_ms: 0, pause_ms: 750)
  studio.add_room()
  for pause in pauses_around(studio, said)[3..] { silence(edit studio, pause, 0) }
  expect_whole_words(studio, said)
}

test "a noise gate that's seldom closed doesn't turn speech into the room's noise" {
  var studio = Studio(rate)
  said = studio.read("hamuranallaman", [-20.0; 3], lead_ms: 350, pause_ms: 350)
  found = takes_in(studio.samples())
  expect found.size == 3 and every at in 0..3 { is_saved_whole(found[at], said[at]) }
}

test "digital silence beside a take doesn't make it seem cleaner" {
  var studio = Studio(rate)
  said = studio.read("mama", [-20.0; 2], lead_ms: 900, pause_ms: 900)
  studio.add_room()
  studio.add_hiss(studio.whole(), -50.0)
  studio.mute(Span { start: 0, end: said[0].start })
  if each(false, true) {
    studio.mute(Span { start: said[0].end, end: said[0].end + rate / 3 })
  }

  [beside, other] = takes_in(studio.samples()) else panic("two takes")
  expect beside.signal_to_noise_db.is_near(other.signal_to_noise_db, 1.0)
}

test "silencing every pause keeps the choice, and each score within 3 dB" {
  var studio = Studio(rate, each_seed())
  said = studio.read("tanta", [-26.0, -20.0, -23.0], pause_ms: 750)
  studio.add_room()
  recorded = survey(studio.samples(), rate, Settings {})
  expect recorded.takes.size == 3 and recorded.groups.map(group => group.best) == [1]

  for pause in pauses_around(studio, said) { studio.mute(pause) }
  silenced = survey(studio.samples(), rate, Settings {})
  expect silenced.takes.size == 3 and silenced.groups.map(group => group.best) == [1]
  for at, reading in silenced.takes {
    expect reading.signal_to_noise_db.is_near(recorded.takes[at].signal_to_noise_db, 3.0)
  }
}

test "behind a noise gate, a careful reading still beats a softer, hurried one" {
  var studio = Studio(rate, each_seed())
  word = each("thanta", "saras", "hamuh")
  (careful, hurried) = (Manner { consonant_ms: each(180, 250) }, Manner { consonant_ms: 100 })
  var said = studio.read(word, [-12.0, -12.0], careful, pause_ms: 750)
  said += studio.read(word, [-18.0], hurried, lead_ms: 0, pause_ms: 750)
  studio.add_room()
  if each(true, false) {
    gate(edit studio, said)
  } else {
    for pause in pauses_around(studio, said) { silence(edit studio, pause, 100) }
  }

  expect only_word(studio.samples(), Settings {}).take_number is 0 | 1
}

test "behind a noise gate, a hurried take with a knock still loses" {
  var studio = Studio(rate, each_seed())
  (careful, hurried) = (Manner { consonant_ms: 180 }, Manner { consonant_ms: 100 })
  var said = studio.read("thanta", [-20.0, -20.0], careful, pause_ms: 750)
  said += studio.read("thanta", [-23.0], hurried, lead_ms: 0, pause_ms: 750)
  studio.add_knock(stretch(said[2].start, 130, 120), thump_hz)
  studio.add_room()
  gate(edit studio, said)
  expect only_word(studio.samples(), Settings {}).take_number is 0 | 1
}
