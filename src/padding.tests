fn padded(speech: [(Size, Size)], recording_size: Size) -> List<(Size, Size)> {
  spans = speech.map(((start, end)) => Span { start, end })
  pad(spans, 10, recording_size).map(span => (span.start, span.end))
}

test padded {
  [], 100                   => []
  [(20, 30), (60, 70)], 100 => [(10, 40), (50, 80)]
  [(20, 30), (37, 70)], 100 => [(10, 33), (33, 80)]
  [(20, 30), (30, 70)], 100 => [(10, 30), (30, 80)]
  [(4, 97)], 100            => [(0, 100)]
}
