import random
import ./audio { Span }

const recording = Recording { size: 10_000, rate: 8_000 }

fn scored(db: F64, clipped: Size = 0, start: Size = 4_000, length: Size = 300) -> Take {
  span = Span { start, end: start + length }
  Take {
    bounds: span,
    speech: span,
    voiced: span,
    level_db: -20.0,
    signal_to_noise_db: db,
    clipped_samples: clipped,
    has_knock: false,
    least_voiced_size: length,
  }
}

fn best_of(group: [Take]) -> Size { best(group, recording) }

test "the take that's furthest above its noise wins, and the first of equals" {
  expect best_of([scored(30.0), scored(42.0), scored(41.0)]) == 1
  expect best_of([scored(30.0), scored(42.0), scored(42.0)]) == 1
  expect best_of([scored(-5.0)]) == 0
}

test "any clean take beats a clipped one" {
  expect best_of([scored(70.0, clipped: 1), scored(F64.nan())]) == 1
  expect best_of([scored(70.0, clipped: 1), scored(10.0), scored(70.0, clipped: 1)]) == 1
  expect best_of([scored(70.0, clipped: 1), scored(70.0, clipped: 1), scored(9.0, length: 50)]) == 2
}

test "if all are clipped, the least clipped wins" {
  expect best_of([scored(60.0, clipped: 9), scored(40.0, clipped: 2), scored(50.0, clipped: 3)])
    == 1
}

test "a take of odd length loses to a noisier one" {
  expect best_of([scored(60.0, length: each(199, 451)), scored(30.0), scored(31.0)]) == 2
  expect best_of([scored(60.0, length: each(200, 450)), scored(30.0), scored(31.0)]) == 0
}

test "a single reading beats two that ran together" {
  expect best_of([scored(60.0, length: 800), scored(30.0)]) == 1
}

test "a take that the recording cuts off loses to a noisier one" {
  expect best_of([scored(60.0, start: 0), scored(30.0), scored(60.0, start: 9_700)]) == 1
}

test "a take that's 250 ms from an end loses to a noisier one, but not if it's a sample further" {
  expect best_of([scored(60.0, start: each(2_000, 7_700)), scored(30.0)]) == 1
  expect best_of([scored(60.0, start: each(2_001, 7_699)), scored(30.0)]) == 0
}

// What can go wrong with three readings, and leave at least one of them whole.
type Mishap = split | false_start | run_together | cut_at_start | cut_at_end | cut_at_both

test "a whole reading wins after any one mishap, though it's the noisiest" (
  mishap: Mishap,
  seed: u64,
) {
  var rng = random.new(seed)
  readings = List.filled_by(3, _ => scored(30.0, length: rng.between(280, 320)))
  (first, second) = (rng.between(20, 180), rng.between(20, 180))
  opening_stub = scored(60.0, start: 0, length: rng.between(20, 320))
  closing_stub = scored(60.0, start: recording.size - second, length: second)

  var group: List<Take> = match mishap {
    :split => [scored(60.0, length: first), scored(60.0, length: second), readings[1], readings[2]]
    :false_start => [scored(60.0, length: first), readings[0], readings[1], readings[2]]
    :run_together => [scored(60.0, length: 600 + first), readings[2]]
    :cut_at_start => [opening_stub, readings[2]]
    :cut_at_end => [readings[0], closing_stub]
    :cut_at_both => [opening_stub, readings[1], closing_stub]
  }

  rng.shuffle(edit group)
  expect readings.has(group[best_of(group)])
}
