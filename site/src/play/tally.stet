// What a packing slip shows: its bricks, with those that are laid ticked off.
import ../wall/puzzle { Slip }
import ../wall/shapes { Span }

pub data Item { length: Int, is_laid: Bool }

// The stamped brick comes first.
pub fn tally(slip: Slip, laid: [Span]) -> List<Item> {
  is_stamp_laid = laid.any(span => span.covers(slip.stamp) and span.length() == slip.stamped)
  var items: List<Item> = [Item { length: slip.stamped, is_laid: is_stamp_laid }]
  for index, length in slip.others {
    used = laid.count(span => span.length() == length and not span.covers(slip.stamp))
    items.push(Item { length, is_laid: slip.others[..index].count(it => it == length) < used })
  }

  items
}
