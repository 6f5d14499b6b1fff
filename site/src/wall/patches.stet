// Whether some bricks hang together.
import ./shapes { Span }

pub fn is_one_patch(spans: [Span]) -> Bool {
  first = spans.first() else return true
  patch = patch_around(first, spans)
  spans.all(span => patch.has(span))
}

// Finds the spans that can be reached from `first` by stepping between ones that touch.
fn patch_around(first: Span, spans: [Span]) -> List<Span> {
  claim result.size > 0 and result[0] == first

  // The patch hangs together, since each span in it touches an earlier one.
  claim every i in 1..result.size {
    spans.has(result[i]) and any j in 0..i { result[j].touches(result[i]) }
  }

  // Nothing that touches the patch is left out of it.
  claim every span in spans { result.has(span) or not result.any(it => it.touches(span)) }

  var patch: List<Span> = [first]
  loop {
    next = spans.first_where(span => not patch.has(span) and patch.any(it => it.touches(span)))
    patch.push(next else return patch)
  }
}
