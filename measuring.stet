// Turns the caller's segments into the measured forms that the layout works on.
part of fitline

// Returns the segment as it's fitted, with a space for each line break and no empty wordings.
fn Segment.without_breaks_or_empty_wordings(self) -> Segment {
  spec wordings = @shorter.filter(wording => not wording.is_empty())

  // The claims on `fit` call this function, so these three have to say exactly what it returns.
  claim identical(self, Segment { ..result, text: @text, shorter: @shorter })
  claim breaks.has_spaces_for_breaks(result.text, @text)
  claim result.shorter.size == wordings.size
    and every at, wording in wordings { breaks.has_spaces_for_breaks(result.shorter[at], wording) }

  claim result.is_one_line()
  claim result.text.is_empty() == @text.is_empty()
  claim every wording in result.shorter { not wording.is_empty() }
  claim if @is_one_line() { result.text == @text and result.shorter == wordings }

  Segment {
    ..self,
    text: breaks.as_spaces(@text),
    shorter: @shorter.filter_map(wording => if wording.is_empty() {
      none
    } else {
      breaks.as_spaces(wording)
    }),
  }
}

fn measure_all(
  segments: [Segment],
  ellipsis: Phrase,
  split: fn(Str) -> List<Str>,
  measure: fn(Str) -> Size,
) -> List<Forms> {
  claim result.size == segments.size
  claim every at, segment in segments {
    segment.is_measured_as(result[at], ellipsis, split, measure)
  }

  // This isn't a `map`, since that's slow to prove, and callers prove it again for their own
  // `split`.
  var measured = List<Forms>()
  measured.reserve(segments.size)
  for at, segment in segments {
    invariant measured.size == at

    measured.push(segment.measured(ellipsis, split, measure))
  }

  measured
}

fn Segment.measured(
  self,
  ellipsis: Phrase,
  split: fn(Str) -> List<Str>,
  measure: fn(Str) -> Size,
) -> Forms {
  claim @is_measured_as(result, ellipsis, split, measure)

  shorter = @shorter.map(wording => Phrase.measured(wording, split, measure))
  Forms {
    priority: @priority,
    keep_priority: max(@keep_priority else @priority, @priority),
    full: Phrase.measured(@text, split, measure),
    shorter,
    cut: @cut,
    minimum: max(@minimum, 1),
    ellipsis,
  }
}
