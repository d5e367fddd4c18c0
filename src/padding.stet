// Chooses how much of the pauses each take keeps.

import ./audio { Span, are_in_order }

// Widens each span by `padding`, and then to `min_size` if it's shorter, but never past the middle
// of a pause or the recording's ends.
pub fn pad(speech: [Span], padding: Size, min_size: Size, recording_size: Size) -> List<Span> {
  proved require are_in_order(speech, recording_size)
  claim result.size == speech.size
  claim every at, span in speech { result[at].holds(span) }

  claim are_in_order(result, recording_size)

  List.filled_by(speech.size, at => {
    span = speech[at]
    earliest = if at > 0 { middle(speech[at - 1], span) } else { 0 }
    latest = if at + 1 < speech.size { middle(span, speech[at + 1]) } else { recording_size }
    padded = Span {
      start: max(span.start - padding, earliest),
      end: min(span.end + padding, latest),
    }

    lengthen(padded, min_size, Span { start: earliest, end: latest })
  })
}

// Each side gets half of the extra, and the end gets an odd sample. If one side reaches its limit,
// the other makes up the rest, as far as it can.
fn lengthen(span: Span, min_size: Size, limits: Span) -> Span {
  proved require limits.holds(span)

  extra = min(min_size, limits.size()) - span.size()
  if extra <= 0 { return span }

  before = (extra / 2).clamp(extra - (limits.end - span.end), span.start - limits.start)
  Span { start: span.start - before, end: span.end + extra - before }
}

fn middle(before: Span, after: Span) -> Int { (before.end + after.start) / 2 }
