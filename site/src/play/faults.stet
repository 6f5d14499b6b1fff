// The rules that a sheet plainly breaks. These are pointed out as soon as they appear.
import ../hints/stock { count_left }
import ../wall/patches { is_one_patch }
import ../wall/puzzle { Puzzle, Slip, letter }
import ../wall/rules { spans_of }
import ../wall/shapes { Seam, Span, longest_brick }
import ../wall/sheet { Sheet }

// A fault has the joints or the bricks that are to blame.
pub data Fault { message: Text, joints: List<Seam> = [], spans: List<Span> = [] }

pub fn find_faults(puzzle: Puzzle, sheet: Sheet) -> List<Fault> {
  var faults = stacked_joints(sheet) + misshapen_bricks(puzzle, sheet)
  laid = sheet.laid_bricks(puzzle.plan)
  for parcel, slip in puzzle.slips {
    if parcel_fault(letter(parcel), slip, spans_of(laid, parcel)) is some(fault) {
      faults.push(fault)
    }
  }

  faults
}

fn stacked_joints(sheet: Sheet) -> List<Fault> {
  joints = sheet.seams_with(:joint).filter(seam => sheet.joint_in_line_with(seam) is not none)
  if joints.is_empty() { return [] }
  [Fault { message: "One joint sits directly above another.", joints }]
}

fn misshapen_bricks(puzzle: Puzzle, sheet: Sheet) -> List<Fault> {
  var faults = List<Fault>()
  for run in sheet.runs(puzzle.plan).filter(run => sheet.is_tied(run)) {
    if run.length() > longest_brick {
      faults.push(Fault { message: "No brick is longer than {longest_brick}.", spans: [run] })
    } else if sheet.paints(run) is [first, second, ..] {
      message = "One brick can't come from both {letter(first)} and {letter(second)}."
      faults.push(Fault { message, spans: [run] })
    }
  }

  faults
}

fn parcel_fault(name: Str, slip: Slip, laid: [Span]) -> Fault? {
  stamped = laid.filter(span => span.covers(slip.stamp))
  if stamped.any(span => span.length() != slip.stamped) {
    return Fault { message: "{name}'s stamp belongs on a {slip.stamped}.", spans: stamped }
  }

  others = laid.filter(span => not span.covers(slip.stamp))
  if others.first_where(span => count_left(slip, laid, span.length()) < 0) is some(extra) {
    spans = others.filter(span => span.length() == extra.length())
    return Fault { message: "{name} has no {extra.length()} to spare.", spans }
  }

  if laid.size == slip.lengths().size and not is_one_patch(laid) {
    return Fault { message: "{name}'s bricks aren't all in one patch.", spans: laid }
  }

  none
}
