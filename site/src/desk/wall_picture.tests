import test_tabs { css, open_tab }
import ../testing/mason {
  bare_shed, build_shed, clear_wall, drag, drawn_wall, point, slip_in_hand, status, tap,
}

with test_tabs

test "a brick dragged over a stamp picks up its slip, until the parcel is all laid" {
  tab = open_tab("/")
  drag(tab, 1, 2, 0)
  expect drawn_wall(tab) == "....../Bbb.../....../......"
  expect slip_in_hand(tab) == "B" and tab.texts(css(".item.laid")) == ["3"]
  drag(tab, 0, 0, 1)
  expect slip_in_hand(tab) == "" and tab.texts(css(".slip.delivered b")) == ["B"]
  drag(tab, 2, 3, 5)
  expect drawn_wall(tab) == "Bb..../Bbb.../...Xx./......"
  expect tab.texts(css(".count")) == ["2 of 8 bricks laid"]
}

test "drawing a joint and painting up to it lays a brick" {
  tab = open_tab("/")
  tab.click("Joint")
  tap(tab, 1, 3)
  expect tab.attribute(css(".easel .joints .joint"), "d") == "M144 41v32"
  tab.click("Parcel A")
  drag(tab, 1, 3, 5)
  expect drawn_wall(tab) == "....../BbbAaa/....../......"
}

test "ruling out a joint leaves nothing of the brick that the first tap laid" {
  tab = open_tab("/")
  tab.click("Joint")
  tap(tab, 0, 4)
  expect drawn_wall(tab) == "Aaaa../....../....../......"
  tap(tab, 0, 4)
  expect tab.count(css(".easel .tie")) == 1
  tab.click("Check")
  expect tab.is_visible("Every mark so far is right.")
}

test "the right button draws a joint with any tool" {
  tab = open_tab("/")
  point(tab, 1, 3)
  tab.right_click(css(".easel .scene"))
  expect drawn_wall(tab) == "....../Bbb.../....../......"
}

test "a stroke is one step to undo, and so is starting over" {
  tab = open_tab("/")
  tap(tab, 2, 2)
  expect tab.is_disabled("Undo") and tab.is_disabled("Start over")
  drag(tab, 1, 0, 2)
  clear_wall(tab)
  expect drawn_wall(tab) == bare_shed
  tab.click("Undo")
  tab.click("Undo")
  expect drawn_wall(tab) == bare_shed and tab.is_disabled("Undo")
  tab.click("Redo")
  expect drawn_wall(tab) == "....../Bbb.../....../......"
}

test "a touch that's interrupted, or joined by another finger, lays nothing" {
  tab = open_tab("/")
  scene = css(".easel .scene")
  tab.finger_down(scene, 20.0, 57.0)
  tab.finger_move(scene, 120.0, 57.0)
  expect drawn_wall(tab) == "....../Bbb.../....../......"
  if each(true, false) {
    tab.cancel_touch()
  } else {
    tab.finger_down(scene, 200.0, 19.0, finger: 2)
    tab.finger_up(finger: 2)
    tab.finger_up()
  }

  expect drawn_wall(tab) == bare_shed and tab.is_disabled("Undo")
}

test "stacked joints are pointed out until one is taken away" {
  tab = open_tab("/")
  drag(tab, 1, 0, 2)
  drag(tab, 0, 3, 5)
  expect status(tab) == "One joint sits directly above another."
  expect tab.count(css(".fault .joint[d='M144 3v32'], .fault .joint[d='M144 41v32']")) == 2
  tab.click("Erase")
  tap(tab, 0, 4)
  expect status(tab) == "Tap or drag to rub out bricks and marks." and tab.count(css(".fault")) == 0
}

test "the last brick brings a postcard, and a stray tap can't spoil the wall" {
  tab = open_tab("/")
  build_shed(tab)
  tap(tab, 2, 0)
  expect drawn_wall(tab) == "BbAaaa/BbbAaa/Cc.Cc./CCccc."
  expect tab.is_visible("— Mr. Pell") and tab.texts(css(".count")) == ["8 of 8 bricks laid"]
  tab.click("Undo")
  expect not tab.is_visible("— Mr. Pell")
}

test "a full wall whose parcels are split isn't finished" {
  tab = open_tab("/")
  build_shed(tab)
  tab.click("Undo")
  tab.click("Parcel C")
  tap(tab, 0, 0)
  tab.click("Parcel B")
  drag(tab, 2, 3, 4)
  expect drawn_wall(tab) == "CcAaaa/BbbAaa/Cc.Bb./CCccc."
  expect status(tab) == "B's bricks aren't all in one patch." and not tab.is_visible("— Mr. Pell")
}

test "loose paint, ties and the ties that a joint implies are drawn where they belong" {
  tab = open_tab("/")
  tab.click("Joint")
  for (row, column) in [(0, 4), (3, 2), (3, 2)] { tap(tab, row, column) }

  tab.click("Parcel C")
  tap(tab, 2, 3)
  expect tab.attribute(css(".easel .implied-tie"), "d") == "M186 54h12m-12 6h12"
  expect tab.attribute(css(".easel .tie"), "d") == "M90 130h12m-12 6h12"
  expect tab.attribute(css(".easel .blank[x='144'][y='76']"), "data-parcel") == "C"
}

test "a joint goes on the nearer side of the square that's tapped" {
  tab = open_tab("/")
  tab.click("Joint")
  tab.point_at(css(".easel .scene"), 180.0, 19.0)
  tab.pointer_down()
  tab.pointer_up()
  expect tab.attribute(css(".easel .joints .joint"), "d") == "M192 3v32"
}
