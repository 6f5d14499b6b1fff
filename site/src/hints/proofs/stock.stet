// Shows that the search in `within_reach` tries every chain.
part of stock

// Whether some of `choices`, each used once, can be laid one after another from `tip` to `goal`.
spec fn leads_to(tip: Span, choices: [List<Span>], goal: Span) -> Bool {
  decreases choices.size

  tip == goal or any index in 0..choices.size {
    any place in choices[index] {
      share_an_edge(tip, place) and leads_to(place, choices.without(index), goal)
    }
  }
}

// Whether the search has followed every chain that goes on with the brick at `index`.
spec fn has_tried(reached: [Span], tips: [Span], choices: [List<Span>], index: Int) -> Bool {
  require 0 <= index < choices.size

  every place in choices[index] {
    if any tip in tips { share_an_edge(tip, place) } {
      every goal: Span {
        if leads_to(place, choices.without(index), goal) { reached.has(goal) }
      }
    }
  }
}

spec fn places_for(slip: Slip, free: [Span], length: Int) -> List<Span> {
  free.filter(span => is_spare(slip, span, length))
}

// Whether each of `links` has one of `choices` to itself.
spec fn can_supply(
  slip: Slip,
  laid: [Span],
  free: [Span],
  choices: [List<Span>],
  links: [Span],
) -> Bool {
  every link in links {
    length = link.end - link.start
    places = places_for(slip, free, length)
    if laid.has(link) {
      choices.has([link])
    } else {
      places.has(link) and spares_needed(slip, laid, links, length) <= choices.count_of(places)
    }
  }
}

proof fn chain_is_tried(slip: Slip, laid: [Span], free: [Span], choices: [List<Span>], path: Path) {
  require path.is_unbroken() and can_supply(slip, laid, free, choices, path.links[1..])
  decreases path.links.size
  claim leads_to(path.links[0], choices, path.end())

  if path.links.size == 1 { return }
  rest = Path { links: path.links[1..] }
  next = rest.links[0]
  places = if laid.has(next) { [next] } else { places_for(slip, free, next.end - next.start) }
  prove choices.has(places)
  prove every index in 0..choices.size {
    if choices[index] == places { leads_to(next, choices.without(index), path.end()) }
  } by {
    chain_is_tried(slip, laid, free, choices.without(index), rest)
  }
}
