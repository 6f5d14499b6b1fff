fn window(top: Int, left: Int, bottom: Int, right: Int) -> Opening {
  Opening { is_door: false, top, left, bottom, right }
}

const door = Opening { is_door: true, top: 1, left: 3, bottom: 3, right: 4 }
const hut = Facade(5, 3, :gable).with_opening(door).with_opening(window(0, 0, 1, 2))

test "a facade's plan has its windows and doors" {
  expect hut.plan() == Plan("oo###\n###=#\n###=#")
}

test "a new opening takes the place of one that it overlaps or lies along, but not of one at its corner" {
  expect hut.with_opening(window(0, 1, 2, 2)).plan() == Plan("#o###\n#o#=#\n###=#")
  expect hut.with_opening(window(2, 4, 3, 5)).plan() == Plan("oo###\n#####\n####o")
  expect hut.with_opening(window(0, 2, 1, 4)).plan() == Plan("##oo#\n#####\n#####")
  expect hut.with_opening(window(0, 4, 1, 5)).plan() == Plan("oo##o\n###=#\n###=#")
}

test "the order in which openings are drawn makes no difference" {
  expect Facade(5, 3, :gable).with_opening(window(0, 0, 1, 2)).with_opening(door) == hut
}

test "a taller house keeps its door on the ground, and a smaller one loses what sticks out" {
  tall = hut.resized(4, 4)
  expect tall.plan() == Plan("####\noo##\n###=\n###=")
  expect tall.resized(5, 3) == hut
  expect tall.with_opening(window(0, 0, 2, 1)).resized(4, 3).plan() == Plan("####\n###=\n###=")
  expect hut.with_opening(window(0, 3, 1, 5)).resized(4, 3).plan() == Plan("oo##\n####\n####")
}

test "a facade that couldn't be drawn can't be read either" {
  text = json.encode(hut)
  expect json.try_decode<Facade>(text) == hut
  (part, changed) = each(
    (`"width":5`, `"width":13`),
    (`"height":3`, `"height":2`),
    (`"height":3`, `"height":4`),
    (`"gable"`, `"dome"`),
    (`"right":2`, `"right":4`),
    (`"right":4`, `"right":6`),
    (`"right":2`, `"right":0`),
    (`"top":0`, `"top":-9223372036854775808`),
  )
  expect text.contains(part) and json.try_decode<Facade>(text.replace(part, changed)) is none
}
