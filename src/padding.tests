fn padded(speech: [(Size, Size)], recording_size: Size, min_size: Size = 0) -> List<(Size, Size)> {
  spans = speech.map(((start, end)) => Span { start, end })
  pad(spans, 10, min_size, recording_size).map(span => (span.start, span.end))
}

test padded {
  [], 100                   => []
  [(20, 30), (60, 70)], 100 => [(10, 40), (50, 80)]
  [(20, 30), (37, 70)], 100 => [(10, 33), (33, 80)]
  [(20, 30), (30, 70)], 100 => [(10, 30), (30, 80)]
  [(4, 97)], 100            => [(0, 100)]
}

test "a short span gets half of the extra on each side, and an odd sample at its end" {
  expect padded([(40, 50)], 100, min_size: each(1, 29, 30)) == [(30, 60)]
  expect padded([(40, 50)], 100, min_size: 31) == [(30, 61)]
  expect padded([(40, 50)], 100, min_size: 40) == [(25, 65)]
}

test "a side runs out at an end of the recording or the middle of a pause" {
  expect padded([(12, 22), (178, 188)], 200, min_size: 50) == [(0, 50), (150, 200)]
  expect padded([(70, 80), (104, 114)], 200, min_size: 50) == [(42, 92), (92, 142)]
  expect padded([(70, 80), (104, 114)], 200, min_size: 500) == [(0, 92), (92, 200)]
}

test "lengthening agrees with adding one sample at a time" {
  limits = Span { start: 1, end: 9 }
  start = each(1..=9)
  span = Span { start, end: each(start..=9) }
  min_size = each(0..=10)

  var model = copy span
  for _ in 0..min_size {
    if model.size() < min_size and model.end < limits.end { model.end += 1 }
    if model.size() < min_size and model.start > limits.start { model.start -= 1 }
  }

  expect lengthen(span, min_size, limits) == model
}
