// Paths from brick to brick. Nothing here is part of the page.
import ./patches { hangs_together, is_cut_off }
import ./shapes { Span, share_an_edge }

pub spec data Path { links: List<Span> }

// Each link touches the one before it, and none comes twice.
pub spec fn Path.is_unbroken(self) -> Bool {
  @links.size > 0
    and @links.all_distinct(link => link)
    and every i in 1..@links.size { share_an_edge(@links[i - 1], @links[i]) }
}

pub spec fn Path.end(self) -> Span {
  require @links.size > 0

  @links[@links.size - 1]
}

pub spec fn Path.stays_in(self, spans: [Span]) -> Bool {
  every link in @links { spans.has(link) }
}

pub spec fn Path.joins(self, first: Span, last: Span, spans: [Span]) -> Bool {
  @is_unbroken() and @stays_in(spans) and @links[0] == first and @end() == last
}

spec fn are_joined(first: Span, last: Span, spans: [Span]) -> Bool {
  any path: Path { path.joins(first, last, spans) }
}

proof fn path_goes_on(path: Path, first: Span, near: Span, far: Span, spans: [Span]) {
  require path.joins(first, near, spans) and spans.has(far) and share_an_edge(near, far)
  claim are_joined(first, far, spans)

  prove every at in 0..path.links.size {
    if path.links[at] == far {
      Path { links: path.links[..at + 1] }.joins(first, far, spans)
    }
  }

  prove path.links.has(far) or Path { links: path.links + [far] }.joins(first, far, spans)
}

// If no path led to `last`, the spans that one does lead to would be cut off from the rest.
pub proof fn patch_has_a_path(spans: [Span], first: Span, last: Span) {
  require hangs_together(spans) and spans.has(first) and spans.has(last)
  claim are_joined(first, last, spans)

  side = spans.filter(span => are_joined(first, span, spans))
  prove Path { links: [first] }.joins(first, first, spans)
  prove every near in side {
    every far in spans {
      every path: Path {
        if path.joins(first, near, spans) and share_an_edge(near, far) {
          are_joined(first, far, spans)
        }
      }
    }
  } by {
    path_goes_on(path, first, near, far, spans)
  }

  prove not is_cut_off(side, spans)
}
