import ../wall/rules { is_rebuilt }
import ../wall/samples { square }
import ./drafts { kiosk, kiosk_with, pictured, with_bricks }

fn slips_of(draft: Draft) -> Text {
  draft.puzzle().slips.map(slip => slip.lengths().map(it => "{it}").join("")).join(" ")
}

test "a slip has the stamped length, and then the rest from longest to shortest" {
  expect slips_of(kiosk) == "41 133 141"
  expect slips_of(kiosk.with_stamp(square(1, 3))) == "41 331 141"
  expect kiosk.without_stamp(square(2, 6)).slip(2) is none
  expect kiosk.without_stamp(square(2, 6)).spares(2) == [4, 1, 1]
}

test "an unused letter gets no slip, and the later ones close up" {
  spread = kiosk_with("CccLlll\nA.Ccc.L\nAaaaC.L")
  expect spread.parcels() == [0, 2, 11]
  expect spread.puzzle() == kiosk.puzzle() and spread.wall() == kiosk.wall()
  expect is_rebuilt(kiosk.puzzle(), kiosk.wall())
}

test "a larger house keeps every brick, opening and stamp" {
  expect pictured(kiosk.resized(8, 3)) == "BbbCccc#/AoBbb=C#/AaaaB=C#"
  expect kiosk.resized(8, 3).stamps == kiosk.stamps
  expect pictured(kiosk.resized(7, 4)) == "#######/BbbCccc/AoBbb=C/AaaaB=C"
  expect kiosk.resized(12, 9).resized(7, 3) == kiosk
}

test "a smaller house loses just what sticks out" {
  expect pictured(kiosk.resized(6, 3)) == "Bbb###/AoBbb=/AaaaB="
  expect pictured(kiosk.resized(4, 3)) == "Bbb#/Ao##/Aaaa"
  expect kiosk.resized(6, 3).stamps.keys() == [0, 1]
  expect with_bricks(kiosk.resized(7, 4), "Dd").with_stamp(square(0, 0)).resized(7, 3) == kiosk
}

test "an opening takes away just the bricks that it cuts, and their stamps" {
  cut = kiosk.with_opening(Opening { is_door: true, top: 1, left: 3, bottom: 3, right: 4 })
  expect pictured(cut) == "BbbCccc/Ao#=#=C/###=B=C" and cut.stamps.keys() == [1, 2]
}

test "a brick takes the place of those that it overlaps, and a stamp stays only on its own color" {
  expect pictured(with_bricks(kiosk, "..Xx")) == "##Xx###/AoBbb=C/AaaaB=C"
  expect with_bricks(kiosk, "\n\nAa").stamps == kiosk.stamps
  expect with_bricks(kiosk, each("\n\nBbbb", "\n\n.Aa")).stamps.keys() == [1, 2]
  expect with_bricks(kiosk, "Bbb") == kiosk
}

test "erasing takes away a whole brick or a whole opening" {
  expect pictured(kiosk.erased(square(0, 1)).erased(square(1, 5))) == "###Cccc/AoBbb#C/AaaaB#C"
  expect kiosk.erased(square(2, 3)).stamps.keys() == [1, 2]
}

test "a stamp goes only on a colored brick" {
  uncolored = with_bricks(kiosk, "Xxx")
  expect uncolored.with_stamp(each(square(0, 0), square(1, 1))) == uncolored
}

test "a draft whose parts don't fit together can't be read" {
  text = json.encode(kiosk)
  expect json.try_decode<Draft>(text) == kiosk
  (part, changed) = each(
    (`"start":0,"end":3`, `"start":0,"end":4`),
    (`"start":3,"end":7`, `"start":3,"end":8`),
    (`"start":2,"end":5`, `"start":1,"end":5`),
    (`"start":0,"end":3`, `"start":-9223372036854775808,"end":3`),
    (`"end":3},"parcel":1`, `"end":3},"parcel":12`),
    (`"column":4`, `"column":3`),
  )
  expect text.contains(part) and json.try_decode<Draft>(text.replace(part, changed)) is none
}
