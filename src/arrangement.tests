import random
import ./editor { Action, BadCorrection, Reason }

const rate = 16_000

// Each group's takes and the one that it uses, and the word pause.
data Outline { members: List<List<Int>>, chosen: List<Int>, word_pause_ms: Int? }

fn refuse_first(reason: Reason, count: Size, applies: fn(Size) -> Bool) {
  for position in 0..count {
    if applies(position) { fail BadCorrection { reason, position } }
  }
}

// A slow model of the corrections, written from their rules. It shares only the uncorrected choice
// and the learning of the word pause with the code.
fn model(found: [Take], corrections: [Correction], given_pause_ms: Int?, size: Size) -> Outline {
  places = corrections.map(correction => {
    found.find_where(reading => reading.speech.start <= correction.sample < reading.speech.end)
  })

  refuse_first(:no_take, places.size, position => places[position] is none)
  asked = List.filled_by(
    places.size,
    at => (corrections[at].action, places[at] else panic("it was found")),
  )
  kept = List.filled_by(found.size, at => at).filter(at => not asked.has((:drop, at)))
  refuse_first(:conflict, asked.size, position => {
    (action, at) = asked[position]
    (action != :drop and not kept.has(at))
      or (action == :join and (asked.has((:split, at)) or at == kept[0]))
  })

  var pauses_ms = List<Size>()
  for next in 1..kept.size {
    between = found[kept[next - 1]..kept[next] + 1]
    gaps =
      List.filled_by(between.size - 1, at => between[at + 1].speech.start - between[at].speech.end)
    pauses_ms.push(gaps.sorted()[gaps.size - 1] * 1_000 / rate)
  }

  word_pause_ms = given_pause_ms else groups.learn_word_pause(pauses_ms)
  var members = List<List<Int>>()
  for order, at in kept {
    is_long = order > 0 and word_pause_ms is some(ms) and pauses_ms[order - 1] >= ms
    if order == 0 or asked.has((:split, at)) or (is_long and not asked.has((:join, at))) {
      members.push([])
    }

    members[members.size - 1].push(at)
  }

  picks: List<Int?> = asked.map(((action, at)) => if action == :pick { at } else { none })
  refuse_first(:second_pick, picks.size, position => {
    picks[position] is some(at) and members.any(group => {
      group.has(at) and group.any(other => other != at and picks[..position].has(other))
    })
  })

  refuse_first(:clipped_pick, picks.size, position => {
    picks[position] is some(at) and found[at].clipped_samples > 0 and members.any(group => {
      group.has(at) and group.any(other => found[other].clipped_samples == 0)
    })
  })

  chosen = members.map(group => {
    cleanest = choice.best(group.map(at => found[at]), Recording { size, rate })
    group[group.find_where(at => picks.has(at)) else cleanest]
  })

  Outline { members, chosen, word_pause_ms }
}

// Draws up to 12 takes, some of which touch, are clipped or have an odd length.
fn draw_takes(edit rng: random.Rng) -> List<Take> {
  var found = List<Take>()
  for _ in 0..rng.between(1, 12) {
    pause_ms = [0, 600, 750, 750, 1_199, 1_200, 1_800][rng.below(7)]
    start = (found.last()?.speech.end else 0) + pause_ms * rate / 1_000
    speech = Span { start, end: start + [200, 500, 500][rng.below(3)] * rate / 1_000 }
    found.push(Take {
      bounds: speech,
      speech,
      voiced: speech,
      level_db: -20.0,
      signal_to_noise_db: F64(rng.between(20, 24)),
      clipped_samples: if rng.chance(0.4) { rng.between(1, 2) } else { 0 },
      has_knock: rng.chance(0.2),
      least_voiced_size: speech.size(),
    })
  }

  found
}

// Draws up to six corrections at the edges of the takes' speech, of which a few just miss.
fn draw_corrections(edit rng: random.Rng, found: [Take]) -> List<Correction> {
  List.filled_by(rng.between(0, 6), _ => {
    speech = found[rng.below(found.size)].speech
    miss = if rng.chance(0.03) { 1 } else { 0 }
    Correction {
      action: Action.all[rng.below(Action.all.size)],
      sample: if rng.chance(0.5) { speech.start - miss } else { speech.end - 1 + miss },
    }
  })
}

test "corrections are obeyed or refused as a slow model says" (seed: u64) {
  var rng = random.new(seed)
  for _ in 0..500 {
    found = draw_takes(edit rng)
    corrections = draw_corrections(edit rng, found)
    given_pause_ms: Int? = if rng.chance(0.5) { 1_200 } else { none }
    size = found[found.size - 1].speech.end + rng.below(2)
    expected = model(found, corrections, given_pause_ms, size) catch refusal {
      expect arrange(found, corrections, given_pause_ms, rate, size) fails bad and bad == refusal
      continue
    }

    arranged = arrange(found, corrections, given_pause_ms, rate, size)
    expect expected == Outline {
      members: arranged.groups.map(group => {
        List
          .filled_by(group.takes.size(), at => group.takes.start + at)
          .filter(at => not arranged.is_dropped[at])
      }),
      chosen: arranged.groups.map(group => group.best),
      word_pause_ms: arranged.word_pause_ms,
    }

    var shuffled = corrections + corrections.filter(_ => rng.chance(0.5))
    rng.shuffle(edit shuffled)
    expect arrange(found, shuffled, given_pause_ms, rate, size) == arranged
  }
}
