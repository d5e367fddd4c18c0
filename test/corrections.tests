// An editor's drops, splits, joins and picks. src/arrangement.tests compares them with a slow
// model, with no sound.

import wordtrim { BadCorrection, Correction, Reason, Settings, Span, UnevenGroups, survey, trim }
import ../demo/studio { Studio }
import ./helpers { correct, paced, rate, session_of, stretch, takes_by_group, thump_hz }

test "a correction names a take from the first sample of its speech to the last" {
  samples = session_of([3])
  Span { start, end } = survey(samples, rate, paced).takes[1].speech
  for sample in [start, end - 1] {
    found = survey(samples, rate, paced, [Correction { action: :drop, sample }])
    expect found.is_dropped == [false, true, false]
  }

  for sample in [Int.min_value(), -1, 0, start - 1, end, samples.size, Int.max_value()] {
    corrections = [Correction { action: :drop, sample }]
    expect survey(samples, rate, paced, corrections) fails :bad_correction(BadCorrection {
      reason: :no_take,
      position: 0,
    })
  }
}

test "a session with a slate and a remark is trimmed once they're dropped" {
  before = session_of([1, 3, 3, 1, 3], ["kunan", "tanta", "thanta", "allinmi", "t'anta"])
  settings = each(paced, Settings {})
  var samples = copy before
  expect trim(edit samples, rate, 3, settings) fails :wrong_group_count(5)

  words = trim(edit samples, rate, 3, settings, correct(before, [(:drop, 0), (:drop, 7)]))
  expect words.map(word => word.take_count) == [3, 3, 3]
  found = survey(before, rate, settings).takes
  for dropped in [found[0].bounds, found[7].bounds] {
    expect samples[dropped.start..dropped.end] == before[dropped.start..dropped.end]
  }
}

test "the pause across a dropped take is the longest of those around it" {
  (pauses_ms, is_divided) =
    each(([750, 1_800, 750], true), ([1_800, 750, 750], true), ([750, 750, 750], false))
  var studio = Studio(rate)
  _ = studio.pause(1_800)
  for ms in pauses_ms { _ = studio.read("tanta", [-20.0], lead_ms: 0, pause_ms: ms) }
  _ = studio.read("tanta", [-20.0], lead_ms: 0, pause_ms: 1_800)
  studio.add_room()

  samples = studio.samples()
  grouped = takes_by_group(survey(samples, rate, paced, correct(samples, [(:drop, 1)])))
  if is_divided { expect grouped == [[0], [2, 3]] } else { expect grouped == [[0, 2, 3]] }
}

test "the word pause is learned from the kept takes alone" {
  samples = session_of([3, 7])
  expect survey(samples, rate, Settings {}).groups.size == 1
  corrections = correct(samples, [(:drop, 6), (:drop, 7), (:drop, 8), (:drop, 9)])
  expect takes_by_group(survey(samples, rate, Settings {}, corrections)) == [[0, 1, 2], [3, 4, 5]]
}

test "dropped takes don't make a whole reading seem too long" {
  var studio = Studio(rate)
  _ = studio.pause(750)
  for sounds in ["ta", "ta", "tanta", "ta", "tanta"] {
    _ = studio.read(sounds, [-20.0], lead_ms: 0, pause_ms: 750)
  }

  studio.add_room()
  samples = studio.samples()
  expect survey(samples, rate, paced).groups[0].best is 0 | 1 | 3
  corrections = correct(samples, [(:drop, 1), (:drop, 3)])
  expect survey(samples, rate, paced, corrections).groups[0].best is 2 | 4
}

test "uneven groups are judged as corrected" {
  var samples = session_of([2, 3, 5])
  corrections = correct(samples, [(:drop, 0), (:drop, 9)])
  expect trim(edit samples, rate, 3, paced, corrections[..1]) fails :uneven_groups(UnevenGroups {
    single: 0,
    crowded: 2,
  })

  expect trim(edit samples, rate, 3, paced, corrections).map(word => word.take_count) == [1, 3, 4]
}

test "a session whose takes are all dropped has no words" {
  var samples = session_of([2])
  corrections = correct(samples, [(:drop, 0), (:drop, 1)])
  expect survey(samples, rate, Settings {}, corrections).is_dropped == [true, true]
  expect trim(edit samples, rate, 1, Settings {}, corrections) fails :wrong_group_count(0)
  expect trim(edit samples, rate, 0, Settings {}, corrections).is_empty()
}

test "a join and a split mend words that have shifted, in any order and however often" {
  before = session_of([2, 1, 3, 6])
  var mended = copy before
  joined = correct(before, [(:join, 2)])
  expect trim(edit mended, rate, 4, paced, joined) fails :wrong_group_count(3)
  words = trim(edit mended, rate, 4, paced, correct(before, [(:join, 2), (:split, 9)]))
  expect words.map(word => word.take_count) == [3, 3, 3, 3]

  for corrections in [
    correct(before, [(:split, 9), (:join, 2)]),
    correct(before, [(:join, 2), (:join, 2), (:split, 9), (:split, 9)]),
    correct(before, [(:join, 2), (:split, 9), (:split, 0), (:join, 1)]),
  ] {
    var samples = copy before
    expect trim(edit samples, rate, 4, paced, corrections) == words
    expect samples == mended
  }
}

test "splits and joins don't change the learned word pause" {
  samples = session_of([3, 3, 3])
  corrections = correct(samples, [(:split, 1), (:join, 3), (:join, 6)])
  found = survey(samples, rate, Settings {}, corrections)
  expect found.groups.map(group => group.take_count) == [1, 8]
  expect found.word_pause_ms == survey(samples, rate, Settings {}).word_pause_ms
}

test "a join reaches over a dropped take" {
  samples = session_of([2, 1, 1])
  corrections = correct(samples, [(:join, 3), (:drop, 2)])
  expect takes_by_group(survey(samples, rate, paced, corrections)) == [[0, 1, 3]]
}

test "a picked take's padding still stops halfway to a dropped one" {
  var samples = session_of([4])
  settings = Settings { ..paced, padding_ms: 1_000 }
  found = survey(samples, rate, settings).takes
  corrections = correct(samples, [(:drop, 1), (:pick, 2)])
  [word] = trim(edit samples, rate, 1, settings, corrections) else panic("one word")
  expect (word.take_number, word.take_count) == (1, 3)
  expect word.chosen == found[2]
  expect word.chosen.bounds.start == (found[1].speech.end + found[2].speech.start) / 2
}

// One word, whose first take is clean, whose second has a knock and whose third is clipped.
fn flawed_takes() -> List<i16> {
  var studio = Studio(rate)
  said = studio.read("tanta", [-24.0, -24.0, -3.0], lead_ms: 750, pause_ms: 750)
  studio.add_knock(stretch(said[1].start, 30, 120), thump_hz)
  studio.add_room()
  studio.samples()
}

test "a knocked take can be picked, and still shows its knock" {
  var samples = flawed_takes()
  corrections = correct(samples, [(:pick, 1)])
  [word] = trim(edit samples, rate, 1, paced, corrections) else panic("one word")
  expect word.take_number == 1 and word.chosen.has_knock
}

test "a bad correction is reported after a bad rate or setting, even in a silent session" {
  var samples = List<i16>()
  corrections = [Correction { action: :drop, sample: 0 }]
  expect trim(edit samples, 7_999, 1, paced, corrections) fails :bad_sample_rate
  expect trim(edit samples, rate, 1, Settings { padding_ms: -1 }, corrections) fails :bad_settings
  expect trim(edit samples, rate, each(0, 1), paced, corrections) fails :bad_correction(_)
}

// The count is wrong too, since there are five words.
fn expect_refused(before: [i16], corrections: [Correction], reason: Reason, position: Size) {
  var samples = copy before
  expect trim(edit samples, rate, 5, paced, corrections) fails :bad_correction(bad)
    and bad == BadCorrection { reason, position }
  expect samples == before
}

test "a correction of no take is reported ahead of an earlier conflict" {
  samples = session_of([3, 3])
  stray = Correction { action: :drop, sample: survey(samples, rate, paced).takes[1].speech.end }
  expect_refused(samples, correct(samples, [(:join, 0)]) + [stray], :no_take, 1)
}

test "corrections that conflict are refused" {
  samples = session_of([3, 3])
  expect_refused(samples, correct(samples, [(:pick, 1), (:drop, 1)]), :conflict, 0)
  expect_refused(samples, correct(samples, [(:split, 1), (:drop, 1)]), :conflict, 0)
  expect_refused(samples, correct(samples, [(:drop, 1), (:join, 1)]), :conflict, 1)
  expect_refused(samples, correct(samples, [(:split, 3), (:join, 3)]), :conflict, 1)
  expect_refused(samples, correct(samples, [(:drop, 0), (:join, 1)]), :conflict, 1)
}

test "a second pick in a group is refused, but not a repeat of the first" {
  samples = session_of([3, 3])
  expect_refused(samples, correct(samples, [(:pick, 0), (:pick, 3), (:join, 3)]), :second_pick, 1)
  found = survey(samples, rate, paced, correct(samples, [(:pick, 2), (:pick, 3), (:pick, 2)]))
  expect found.groups.map(group => group.best) == [2, 3]
}

test "a clipped take can be picked only once the unclipped ones are dropped" {
  var samples = flawed_takes()
  corrections = correct(samples, [(:pick, 2), (:drop, 0), (:drop, 1)])
  expect_refused(samples, corrections[..1], :clipped_pick, 0)
  expect_refused(samples, corrections[..2], :clipped_pick, 0)

  [word] = trim(edit samples, rate, 1, paced, corrections) else panic("one word")
  expect (word.take_number, word.take_count) == (0, 1) and word.chosen.clipped_samples > 0
}

test "a second pick is reported ahead of an earlier clipped one" {
  samples = flawed_takes()
  expect_refused(samples, correct(samples, [(:pick, 2), (:pick, 0)]), :second_pick, 1)
}
