// Takes that aren't the whole word, because the recording cuts them off or the speaker hesitates.
// src/choice.tests tries the ranking by itself, with no sound.

import random
import wordtrim { Settings, Span, survey }
import ../demo/studio { Manner, Studio }
import ./helpers { correct, each_seed, is_saved_whole, only_word, rate, stretch, takes_in }

test "a take that the recording cuts off ends at the last sample" {
  var studio = Studio(rate)
  said = studio.read("mama", [-20.0], lead_ms: 900, pause_ms: 900)
  studio.add_room()
  size = said[0].end - 777
  expect takes_in(studio.samples()[..size]).map(found => found.bounds.end) == [size]
}

test "a take that either end of the recording cuts off isn't chosen" {
  var studio = Studio(rate)
  said = studio.read("mama", [-20.0, -26.0, -20.0])
  studio.add_quiet_room()
  samples = studio.samples()
  found = survey(samples[said[0].start + rate / 20..said[2].end - rate / 20], rate, Settings {})
  expect found.groups.map(group => group.best) == [1]
}

test "the stub of a take that the recording cuts off doesn't beat the only whole one" {
  var studio = Studio(rate)
  said = studio.read("tanta", [-24.0, -20.0])
  studio.add_quiet_room()
  found = survey(studio.samples()[..stretch(said[1].start, 0, 150).end], rate, Settings {})
  expect found.takes.size == 2
  expect found.groups.map(group => group.best) == [0]
}

test "a take isn't chosen if the recorder was started just after its pop" {
  var studio = Studio(rate, each_seed())
  _ = studio.read("t'anta", [-18.0, -20.0, -20.0], lead_ms: 0, pause_ms: 750)
  studio.add_room()
  expect only_word(studio.samples()[rate * 40 / 1_000..], Settings {}).take_number is 1 | 2
}

test "a take isn't chosen if the recorder was stopped just before its pop" {
  var studio = Studio(rate, each_seed())
  _ = studio.read("huk", [-20.0, -20.0], pause_ms: 750)
  last = studio.say("huk", -18.0)
  studio.add_room()
  end = last.end - rate * 30 / 1_000
  expect only_word(studio.samples()[..end], Settings {}).take_number is 0 | 1
}

test "a take that comes 200 ms after the recorder was started only beats clipped ones" {
  (lead_ms, others_db, is_chosen) = each((200, -20.0, false), (300, -20.0, true), (200, -2.0, true))
  var studio = Studio(rate, each_seed())
  _ = studio.read("tanta", [-18.0, others_db, others_db], lead_ms: lead_ms, pause_ms: 750)
  studio.add_room()
  samples = studio.samples()
  expect (only_word(samples, Settings {}).take_number == 0) == is_chosen
  expect survey(samples, rate, Settings {}, correct(samples, [(:pick, 0)])).groups[0].best == 0
}

test "a whole take is saved, wherever the recording cuts into the others" (seed: u64) {
  var rng = random.new(seed), studio = Studio(rate, seed)
  word = ["t'anta", "huk", "q'ah", "misk'i", "qhapaq", "p'unchaw"][rng.below(6)]
  manner = Manner.draw(edit rng)
  said = studio.read(word, [-12.0, -16.0, -12.0], manner, lead_ms: 0, pause_ms: 750)
  studio.add_room()

  start = said[0].start + rng.between(1, said[0].size())
  end = said[2].end - rng.between(1, said[2].size())
  saved = only_word(studio.samples()[start..end], Settings {}).chosen
  expect is_saved_whole(saved, Span { start: said[1].start - start, end: said[1].end - start })
}

test "half of a reading with a hesitation in it doesn't beat two whole ones" {
  var studio = Studio(rate)
  _ = studio.read("warmi", [-20.0], pause_ms: 300)
  _ = studio.read("kuna", [-20.0], lead_ms: 0)
  _ = studio.read("warmikuna", [-20.0, -20.0], lead_ms: 0)
  studio.add_room()
  found = survey(studio.samples(), rate, Settings { word_pause_ms: 1_000 })
  expect found.takes.size == 4
  expect found.groups[0].best >= 2
}
