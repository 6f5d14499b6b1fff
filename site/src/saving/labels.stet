// The earlier save may be from before there were "Built" labels. It's never written, so the labels
// that it lacks are noted beside it, where they outlast any damage to its walls.
import ../works/catalog { House, houses }
import ./saves { Saved }

// The labels to note, given those that were `noted` before.
pub fn missing_labels(earlier: Saved, noted: [Text]) -> List<Text> {
  spec special = earlier.order?.house()

  // Each wall that stands finished gets its label, and no other house gains one.
  claim every house in houses {
    if earlier.is_finished(house) or noted.has(house.id) {
      result.has(house.id) or earlier.built.has(house.id)
    }
  }

  claim if special is some(house) and (earlier.is_finished(house) or noted.has(house.id)) {
    result.has(house.id) or earlier.built.has(house.id)
  }

  claim every id in result {
    noted.has(id)
      or (any house in houses { house.id == id and earlier.is_finished(house) })
      or (special is some(house) and house.id == id and earlier.is_finished(house))
  }

  ordered = [earlier.order?.house()].filter_map(it => it)
  missing_among(houses, earlier, noted) + missing_among(ordered, earlier, noted)
}

fn missing_among(offered: [House], earlier: Saved, noted: [Text]) -> List<Text> {
  claim every id: Text {
    result.has(id)
      == (not earlier.built.has(id) and any house in offered {
        house.id == id and (noted.has(id) or earlier.is_finished(house))
      })
  }

  offered
    .filter(house => not earlier.built.has(house.id))
    .filter(house => noted.has(house.id) or earlier.is_finished(house))
    .map(house => house.id)
}

pub fn with_labels(earlier: Saved, noted: [Text]) -> Saved {
  claim every id: Text {
    result.built.has(id) == (earlier.built.has(id) or noted.has(id))
  }

  claim result == Saved { ..earlier, built: result.built }

  Saved { ..earlier, built: Set.of(earlier.built.keys() + noted) }
}
