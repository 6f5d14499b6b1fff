// Whether some bricks hang together.
import ./shapes { Span, share_an_edge }

// However the spans are split in two, one on this side touches one on that side.
pub spec fn hangs_together(spans: [Span]) -> Bool {
  every side: List<Span> { not is_cut_off(side, spans) }
}

// `side` has some of the spans but not all, and touches none of the rest.
pub spec fn is_cut_off(side: [Span], spans: [Span]) -> Bool {
  (any span in spans { side.has(span) })
    and (any span in spans { not side.has(span) })
    and every near in spans {
      every far in spans {
        if side.has(near) and not side.has(far) { not share_an_edge(near, far) }
      }
    }
}

pub fn is_one_patch(spans: [Span]) -> Bool {
  claim result == hangs_together(spans)

  first = spans.first() else return true
  patch = patch_around(first, spans)
  prove spans.all(span => patch.has(span)) or is_cut_off(patch, spans)
  prove every side: List<Span> {
    if is_cut_off(side, spans) {
      every span in patch { side.has(span) == side.has(first) }
    }
  } by {
    stays_on_one_side(patch, side, spans, patch.size)
  }

  spans.all(span => patch.has(span))
}

spec fn grows_by_touch(patch: [Span]) -> Bool {
  every i in 1..patch.size {
    any j in 0..i { share_an_edge(patch[j], patch[i]) }
  }
}

proof fn stays_on_one_side(patch: [Span], side: [Span], spans: [Span], count: Int) {
  require 0 <= count <= patch.size and grows_by_touch(patch) and is_cut_off(side, spans)
  require every span in patch { spans.has(span) }
  claim every i in 0..count { side.has(patch[i]) == side.has(patch[0]) }

  if count > 0 { stays_on_one_side(patch, side, spans, count - 1) }
}

// Finds the spans that can be reached from `first` by stepping between ones that touch.
fn patch_around(first: Span, spans: [Span]) -> List<Span> {
  claim result.size > 0 and result[0] == first

  // The patch hangs together, since each span in it touches an earlier one.
  claim grows_by_touch(result) and every i in 1..result.size { spans.has(result[i]) }

  // Nothing that touches the patch is left out of it.
  claim every span in spans {
    result.has(span) or every it in result { not share_an_edge(it, span) }
  }

  var patch: List<Span> = [first]
  loop {
    next = spans.first_where(span => not patch.has(span) and patch.any(it => it.touches(span)))
    patch.push(next else return patch)
  }
}
