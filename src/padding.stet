// Chooses how much of the pauses each take keeps.

import ./audio { Span, are_in_order }

// Widens each span by `padding`, but never past the middle of a pause or the recording's ends.
pub fn pad(speech: [Span], padding: Size, recording_size: Size) -> List<Span> {
  proved require are_in_order(speech, recording_size)
  claim result.size == speech.size
  claim every at, span in speech { result[at].holds(span) }

  claim are_in_order(result, recording_size)

  List.filled_by(speech.size, at => {
    span = speech[at]
    earliest = if at > 0 { middle(speech[at - 1], span) } else { 0 }
    latest = if at + 1 < speech.size { middle(span, speech[at + 1]) } else { recording_size }
    Span { start: max(span.start - padding, earliest), end: min(span.end + padding, latest) }
  })
}

fn middle(before: Span, after: Span) -> Int { (before.end + after.start) / 2 }
