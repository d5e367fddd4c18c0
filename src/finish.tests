const double_db = 6.0206

fn span(start: Size, end: Size) -> Span { Span { start, end } }

test "the take is leveled, and the outer half of its padding fades to nothing" {
  var samples = List.filled(18, i16(-600))
  expect level_and_fade(edit samples, span(1, 17), span(9, 11), double_db) == 2 * unity
  expect samples[..9] == [-600, 0, -300, -600, -900, -1_200, -1_200, -1_200, -1_200]
  expect samples[9..] == [-1_200, -1_200, -1_200, -1_200, -1_200, -800, -400, 0, -600]
}

test "a take with no padding isn't faded" {
  var samples: List<i16> = [100, -7, 100]
  _ = level_and_fade(edit samples, span(0, 3), span(0, 3), double_db)
  expect samples == [200, -14, 200]
}

test "a peak holds the gain down" {
  var samples: List<i16> = [100, -14_602, 100]
  expect level_and_fade(edit samples, span(0, 3), span(0, 3), 20.0) == 2 * unity
  expect samples == [200, -29_204, 200]
}

test "the most negative sample is brought under the ceiling" {
  var samples: List<i16> = [-32_768, 32_767]
  _ = level_and_fade(edit samples, span(0, 2), span(0, 2), 0.0)
  expect samples == [-29_204, 29_203]
}
