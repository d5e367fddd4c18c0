// The units that the other modules share.

// Samples per second.
pub type SampleRate = Int where 8_000 <= it <= 384_000

// The magnitude of the most negative sample, which is 0 dB.
pub const full_scale = 32_768.0

// The positions from `start` up to `end`, which isn't included.
pub data Span { start: Size, end: Size } where start <= end

pub fn Span.size(self) -> Size { @end - @start }

pub spec fn Span.has(self, at: Int) -> Bool { @start <= at < @end }

pub spec fn Span.holds(self, inner: Span) -> Bool { @start <= inner.start and inner.end <= @end }

// The spans are in order without overlapping, and all end by `limit`.
pub spec fn are_in_order(spans: [Span], limit: Int) -> Bool {
  (every span in spans { span.end <= limit }) and every i in 0..spans.size {
    every j in i + 1..spans.size { spans[i].end <= spans[j].start }
  }
}

// Returns the longest parts of the span in which every position passes the test, leaving out any
// that are under `least_size`.
pub fn runs(span: Span, least_size: Size, passes: fn(Size) -> Bool) -> List<Span> {
  claim are_in_order(result, span.end)

  var found = List<Span>(), start = span.start
  for end in span.start..=span.end {
    if end < span.end and passes(end) { continue }
    if end - start >= least_size { found.push(Span { start, end }) }
    start = end + 1
  }

  found
}

// Converts a ratio of two powers to decibels.
pub fn decibels(power_ratio: F64) -> F64 { 10.0 * power_ratio.log10() }

// Returns the factor that changes a sample by `db` decibels.
pub fn amplitude(db: F64) -> F64 { F64(10).pow(db / 20.0) }

expect decibels(100.0).is_near(20.0, 1e-9)
expect amplitude(-20.0).is_near(0.1, 1e-9)
