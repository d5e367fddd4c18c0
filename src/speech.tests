import ../demo/studio { Studio }

// Returns the speech that's found, in samples.
fn speech_in(studio: Studio, rate: Int = 16_000) -> List<Span> {
  samples = studio.samples()
  frames = bands.measure(samples, rate)
  size = bands.frame_size(rate)
  find(samples, rate, bands.smooth(frames), Room.estimate(frames)).map(found => {
    Span { start: found.whole.start * size, end: found.whole.end * size }
  })
}

// All that was said is found, with no more than 30 ms to spare at either end.
fn fits(found: Span, said: Span, rate: Int = 16_000) -> Bool {
  spare = rate * 30 / 1_000
  0 <= said.start - found.start <= spare and 0 <= found.end - said.end <= spare
}

test "a take's start doesn't move to save a pop from a knock" {
  var studio = Studio(16_000)
  _ = studio.pause(700)
  studio.add_knock(studio.pause(40), 2_000.0)
  _ = studio.pause(150)
  _ = studio.say("t'", -27.0)
  said = studio.say("anta", -27.0)
  _ = studio.pause(700)
  studio.add_hiss(studio.whole(), -68.0)
  found = speech_in(studio)
  expect found.size == 1 and fits(found[0], said)
}
