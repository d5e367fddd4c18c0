// Carries facts about the list of kept takes over to the list of all takes.

part of arrangement

// What holds of the groups both before the picks are applied and after.
spec fn Survey.is_grouping_of(self, found: [Take], given_pause_ms: Int?) -> Bool {
  identical(@takes, found)
    and (@word_pause_ms == given_pause_ms
      or (given_pause_ms is none and @word_pause_ms is some(ms) and ms > 0))
    and groups.are_apart(@groups, @takes.size)
    and @groups_the_kept_takes()
    and every group in @groups { @prefers_unclipped(group) }
}

spec fn Survey.prefers_unclipped(self, group: Group) -> Bool {
  group.best < group.takes.end <= @takes.size == @is_dropped.size
    and (@takes[group.best].clipped_samples == 0 or every at in group.takes.start..group.takes.end {
      @is_dropped[at] or @takes[at].clipped_samples > 0
    })
}

spec fn Survey.follows(self, marks: [Marks], rate: Int) -> Bool {
  marks.size == @takes.size and every group in @groups {
    every at in group.takes.start..group.takes.end {
      every before in 0..at {
        if @are_neighbors(before, at) {
          (at == group.takes.start)
            == marks[at].starts_word(@has_word_pause_between(before, at, rate))
        }
      }
    }
  }
}

spec fn lists_the_kept(kept: [Size], is_dropped: [Bool]) -> Bool {
  (every at in 0..is_dropped.size { is_dropped[at] or kept.has(at) }) and every order, at in kept {
    at < is_dropped.size
      and not is_dropped[at]
      and is_dropped[..at].count(is_gone => not is_gone) == order
      and every later in order + 1..kept.size { at < kept[later] }
  }
}

spec fn is_group_of(group: Group, span: Span, kept: [Size], found: [Take]) -> Bool {
  span.start < span.end <= kept.size
    and group.takes.start == kept[span.start]
    and group.takes.end == kept[span.end - 1] + 1
    and group.take_count == span.end - span.start
    and group.best < found.size
    and (any order in span.start..span.end { kept[order] == group.best })
    and (found[group.best].clipped_samples == 0 or every order in span.start..span.end {
      kept[order] < found.size and found[kept[order]].clipped_samples > 0
    })
}

// The spans divide the kept takes between them, and each one is a group.
spec fn Survey.is_made_of(self, spans: [Span], kept: [Size]) -> Bool {
  lists_the_kept(kept, @is_dropped)
    and @is_dropped.size == @takes.size
    and 0 < spans.size == @groups.size
    and spans[0].start == 0
    and spans[spans.size - 1].end == kept.size
    and (every at in 1..spans.size { spans[at].start == spans[at - 1].end })
    and every word, group in @groups { is_group_of(group, spans[word], kept, @takes) }
}

proof fn groups_hold_the_kept_takes(found: Survey, spans: [Span], kept: [Size]) {
  require found.is_made_of(spans, kept)
  claim found.groups_the_kept_takes()
  claim every group in found.groups { found.prefers_unclipped(group) }

  prove every order, at in kept { groups.cover(found.groups, at) } by {
    some_span_has(spans, order)
  }
}

proof fn some_span_has(spans: [Span], order: Int) {
  require spans.size > 0, spans[0].start <= order < spans[spans.size - 1].end
  require every at in 1..spans.size { spans[at].start == spans[at - 1].end }
  claim any span in spans { span.has(order) }

  if order < spans[spans.size - 1].start { some_span_has(spans[..spans.size - 1], order) }
}

proof fn groups_follow_the_marks(
  found: Survey,
  spans: [Span],
  kept: [Size],
  marks: [Marks],
  rate: Int,
) {
  require found.is_made_of(spans, kept), marks.size == found.takes.size
  require every span in spans {
    every order in max(span.start, 1)..span.end {
      (order == span.start) == marks[kept[order]].starts_word(
        found.has_word_pause_between(kept[order - 1], kept[order], rate)
      )
    }
  }

  claim found.follows(marks, rate)

  prove every order, at in kept {
    every before in 0..at {
      if found.are_neighbors(before, at) { order > 0 and kept[order - 1] == before }
    }
  }
}

proof fn splits_and_joins_hold(found: Survey, marks: [Marks], rate: Int) {
  require found.groups_the_kept_takes(), found.follows(marks, rate)
  claim every group in found.groups {
    every at in group.takes.start + 1..group.takes.end {
      found.is_dropped[at] or not marks[at].is_split
    }
  } by {
    has_a_neighbor(found, at)
  }

  claim every group in found.groups {
    marks[group.takes.start].starts_word(true)
      or every at in 0..group.takes.start { found.is_dropped[at] }
  }
}

proof fn has_a_neighbor(found: Survey, at: Int) {
  require 0 <= at < found.is_dropped.size == found.takes.size
  claim found.is_dropped[at]
    or (every before in 0..at { found.is_dropped[before] })
    or any before in 0..at { found.are_neighbors(before, at) }
}
