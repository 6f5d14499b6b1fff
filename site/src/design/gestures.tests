import json
import ../wall/samples { square }
import ./drafts { kiosk, kiosk_facade, pictured }
import ./verdict { judge }

fn after(draft: Draft, pen: Pen, parcel: Int?, path: [(Int, Int)]) -> Draft {
  squares = path.map(((row, column)) => square(row, column))
  Gesture { pen, parcel, first: squares[0], rest: squares[1..] }.draft_after(draft)
}

test "a brick stays in its row, and stops at an opening or at four squares" {
  bare = Draft(kiosk_facade)
  expect pictured(after(bare, :lay, 1, [(0, 6), (2, 0)])) == "###Bbbb/#o###=#/#####=#"
  expect pictured(after(bare, :lay, none, [(1, 3), (1, 6)])) == "#######/#o#Xx=#/#####=#"
  expect after(bare, :lay, 1, [(1, 1), (1, 3)]) == bare
}

test "paint and the eraser act on each brick that they pass over" {
  expect pictured(after(kiosk, :paint, 3, [(1, 0), (1, 4)])) == "BbbCccc/DoDdd=C/AaaaB=C"
  expect pictured(after(kiosk, :paint, none, [(0, 0)])) == "XxxCccc/AoBbb=C/AaaaB=C"
  expect pictured(after(kiosk, :erase, 3, [(1, 0), (1, 4)])) == "BbbCccc/#####=C/AaaaB=C"
}

test "a stamp goes where the gesture ends, whatever color is in hand, and a tap takes it off" {
  expect after(kiosk, :stamp, 0, [(2, 4), (1, 3)]).stamps.values()
    == [square(2, 0), square(1, 3), square(2, 6)]
  expect after(kiosk, :stamp, 0, [(2, 4)]).stamps.keys() == [0, 2]
}

test "a window fills the rectangle that's dragged, and a door goes on to the ground" {
  bare = Draft(kiosk_facade.resized(5, 3))
  expect pictured(after(bare, :window, none, [(1, 4), (0, 3)])) == "###oo/#o#oo/#####"
  expect pictured(after(bare, :door, none, [(0, 4), (0, 3)])) == "###==/#o#==/###=="
}

type Row = Int where 0 <= it < 9
type Column = Int where 0 <= it < 12
type Color = Int where 0 <= it < 12

type Step =
  | draw(pen: Pen, parcel: Color?, from: (Row, Column), to: (Row, Column))
  | resize(facade.Width, facade.Height)

test "whatever is drawn can be judged, and reads back from a save" (steps: List<Step>) {
  var draft = copy kiosk
  for step in steps {
    draft = match step {
      :draw(pen, parcel, from, to) => after(draft, pen, parcel, [from, to])
      :resize(width, height) => draft.resized(width, height)
    }

    _ = judge(draft)
    expect json.try_decode<Draft>(json.encode(draft)) == draft
  }
}
