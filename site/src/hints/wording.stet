// Puts a hint into words.
import ../wall/puzzle { Plan, letter }
import ../wall/shapes { Span, Square }
import ./flaws { Flaw }
import ./hint { Hint }
import ./reasons { Dismissal }

pub fn question(hint: Hint) -> Text {
  match hint.deduction.question {
    :where_goes(parcel, length) => "Where can {letter(parcel)}'s spare {length} go?"
    :what_covers(square) => match stamp_at(hint, square) {
      some(parcel) =>
        "Where can {letter(parcel)}'s stamped {hint.survey.puzzle.slips[parcel].stamped} lie?"
      none => match hint.survey.sheet.paint(square) {
        some(parcel) => "Which of {letter(parcel)}'s bricks covers the ringed square?"
        none => "Which brick covers the ringed square?"
      }
    }
  }
}

fn stamp_at(hint: Hint, square: Square) -> Int? {
  hint.survey.puzzle.stamp_on(hint.survey.sheet.tied_to(square))
}

// Says what limits the bricks that are worth trying.
pub fn setting(hint: Hint) -> Text {
  :what_covers(square) = hint.deduction.question
    else return "It has to fit in the room that's left, touch another brick from its parcel, "
      + "and keep off the other colors."

  plan = hint.survey.puzzle.plan
  run = hint.survey.sheet.run_at(plan, square)
  (left, right) = (border(plan, run.left().before()), border(plan, run.right().after()))
  ends = if left == right { "two {left}s" } else { "a {left} and a {right}" }
  room = "It has {run.length().with_noun("square", "squares")} of room, between {ends}"
  tied = hint.survey.sheet.tied_to(square).length()
  if tied == 1 { "{room}." } else { "{room}, and must cover the {tied} that are already joined." }
}

fn border(plan: Plan, beyond: Square) -> Text {
  match plan.tile(beyond.row, beyond.column) {
    :wall => "joint"
    :window => "window"
    :door => "door"
    :sky => "wall end"
  }
}

pub fn objection(hint: Hint, dismissal: Dismissal) -> Text {
  length = dismissal.span.length()
  match dismissal.reason {
    :flawed(flaw) => flaw_in_words(hint, flaw)
    :mixes(first, second) => "It would cover squares of both {letter(first)} and {letter(second)}."
    :owner_has_none(owner) =>
      "It would be {letter(owner)}'s, and that slip has no {length} to spare."
    :owner_cannot_reach(owner) => cannot_link(owner)
    :joints_bar_links(owner) =>
      "{cannot_link(owner)} One of them would stack a joint, or end where a joint is ruled out."
    :nobody_has_one => "No slip has a {length} to spare."
    :nobody_can_reach(holders) =>
      "Only {have(holders)} a {length} to spare, and {cannot(holders)} reach there."
  }
}

fn cannot_link(owner: Int) -> Text {
  "{letter(owner)}'s other bricks couldn't link it to {letter(owner)}'s stamp."
}

fn flaw_in_words(hint: Hint, flaw: Flaw) -> Text {
  match flaw {
    :no_room => "It wouldn't fit on the wall."
    :crosses(_) => "It would cross a joint."
    :wrong_for_stamp(parcel) => {
      "It would cover {letter(parcel)}'s stamp, which belongs on a {hint.survey.puzzle.slips[parcel].stamped}."
    }
    :stacks(end, joint) if joint.row < end.row => "It would put a joint directly below another."
    :stacks(_, _) => "It would put a joint directly above another."
    :ends_at_tie(_) => "It would end where a joint is already ruled out."
  }
}

// Says why the brick can only come from one parcel, unless the question names it.
pub fn source(hint: Hint) -> Text? {
  :what_covers(square) = hint.deduction.question else return none
  parcel = try hint.parcel()
  if hint.survey.sheet.paint(square) is not none { return none }
  unpainted = hint.places().filter(span => hint.survey.sheet.paints(span).is_empty())
  if unpainted.is_empty() {
    return "It has to cover a square that's already {letter(parcel)}'s."
  }

  lengths = Set.of(unpainted.map(span => span.length())).keys().sorted()
  holders = Set.of(lengths.flat_map(length => hint.survey.holders_of(length))).keys().sorted()
  wanted = listed(lengths.map(length => "a {length}"), "or")
  stock = if holders == [parcel] {
    "Only {letter(parcel)} has {wanted} to spare."
  } else {
    "{have(holders)} {wanted} to spare, but only {letter(parcel)} can reach here."
  }

  if unpainted.size == hint.places().size { return stock }
  "{stock} Any other brick would cover a square that's already {letter(parcel)}'s."
}

pub fn conclusion(hint: Hint) -> Text {
  places = hint.places()
  if places is [only] {
    parcel =
      hint.parcel() else return "So it's this {only.length()}, though its parcel isn't known yet."
    return "So it's this {only.length()}, from parcel {letter(parcel)}."
  }

  "That leaves {places.size} ways to lay it. Whichever it is, {listed(findings(hint), "and")}."
}

fn findings(hint: Hint) -> List<Text> {
  marks = hint.deduction.marks
  ties = marks.count(mark => mark is :tie(_))
  squares = marks.count(mark => mark is :paint(_, _))
  var found = List<Text>()
  if marks.any(mark => mark is :joint(_)) { found.push("it ends at the marked joint") }
  if ties > 0 {
    found.push("it rules out {ties.with_noun("joint", "joints")}")
  }

  if squares > 0 and hint.parcel() is some(parcel) {
    found.push("it gives {letter(parcel)} {squares.with_noun("more square", "more squares")}")
  }

  found
}

fn have(parcels: [Int]) -> Text {
  "{listed(parcels.map(letter), "and")} {if parcels.size == 1 { "has" } else { "have" }}"
}

fn cannot(parcels: [Int]) -> Text {
  if parcels.size == 1 { "its patch can't" } else { "their patches can't" }
}

pub fn listed(items: [Text], last_link: Str) -> Text {
  if items.size == 1 { return items[0] }
  "{items[..items.size - 1].join(", ")} {last_link} {items[items.size - 1]}"
}
