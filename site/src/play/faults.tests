import random
import ../wall/puzzle { Plan }
import ../wall/samples { seam, sheet_with, span }
import ../wall/sheet { marks_for }
import ../works/packing { Packing }

const sample = Puzzle("A#####\n#####B", "23 34")

fn faults_in(drawing: Str) -> List<Fault> { find_faults(sample, sheet_with(sample, drawing)) }

test "both of two stacked joints are to blame" {
  expect faults_in("Aa\n..Bbbb")[0].joints == [seam(0, 2), seam(1, 2)]
}

test "a stamped brick of the wrong length is a fault" {
  expect faults_in("Aaa")
    == [Fault { message: "A's stamp belongs on a 2.", spans: [span(0, 0, 3)] }]
}

test "the stamped brick can't be used anywhere else" {
  expect faults_in("\nAa") == [Fault { message: "A has no 2 to spare.", spans: [span(1, 0, 2)] }]
}

test "a parcel is only called split once all of it is laid" {
  expect faults_in("...Aaa").is_empty()
  expect faults_in("Aa.Aaa").map(it => it.message) == ["A's bricks aren't all in one patch."]
}

test "a brick can't be too long, or cover two stamps" {
  expect faults_in("Aaaaa")[0].message == "No brick is longer than 4."
  puzzle = Puzzle("AB", "1 1")
  var sheet = Sheet(puzzle)
  sheet.add(:tie(seam(0, 1)))
  expect find_faults(puzzle, sheet).map(it => it.message)
    == ["One brick can't come from both A and B."]
}

test "true marks are never called a fault" (seed: u32) {
  var rng = random.new(seed)
  plan = Plan("#######\n#o###o#\n###=###")
  packing = Packing(plan, 3, edit rng)
  truth = packing.bricks().flat_map(brick => marks_for(plan, brick))
  var sheet = Sheet(packing.puzzle())
  for mark in rng.sample(truth, truth.size) {
    sheet.add(mark)
    expect find_faults(packing.puzzle(), sheet).is_empty()
  }
}
