// The shape of a house that a player designs: its size, its roof, its windows and its doors.
import bytes { Bytes }
import json { Json }
import ../wall/puzzle { Plan, Tile }
import ../wall/shapes { Span }
import ../works/catalog { Roof }

pub const narrowest = 4
pub const widest = 12
pub const lowest = 3
pub const highest = 9

pub type Width = Int where narrowest <= it <= widest
pub type Height = Int where lowest <= it <= highest

// A window or a door, up to but not including `bottom` and `right`.
pub data Opening { is_door: Bool, top: Int, left: Int, bottom: Int, right: Int }

pub fn Opening.fits(self, width: Int, height: Int) -> Bool {
  0 <= @left < @right <= width
    and 0 <= @top < @bottom <= height
    and (@bottom == height or not @is_door)
}

pub fn Opening.cuts(self, span: Span) -> Bool {
  @top <= span.row < @bottom and @left < span.end and span.start < @right
}

// Two openings may meet at a corner, but not overlap or share an edge.
fn Opening.is_clear_of(self, other: Opening) -> Bool {
  @right < other.left
    or other.right < @left
    or @bottom < other.top
    or other.bottom < @top
    or ((@right == other.left or other.right == @left)
      and (@bottom == other.top or other.bottom == @top))
}

spec fn Opening.covers(self, row: Int, column: Int) -> Bool {
  @top <= row < @bottom and @left <= column < @right
}

// No square of one opening is in another, or beside, above or below one of its squares.
pub proof fn openings_share_no_edge(facade: Facade, i: Int, j: Int, row: Int, column: Int) {
  require 0 <= i < facade.openings.size and 0 <= j < facade.openings.size and i != j
  claim if facade.openings[i].covers(row, column) {
    not facade.openings[j].covers(row, column)
      and not facade.openings[j].covers(row + 1, column)
      and not facade.openings[j].covers(row, column + 1)
  }
}

fn Opening.lowered(self, rows: Int) -> Opening {
  Opening { ..self, top: @top + rows, bottom: @bottom + rows }
}

fn Opening.precedes(self, other: Opening) -> Bool {
  @top < other.top or (@top == other.top and @left < other.left)
}

pub type Facade {
  pub readonly width: Width,
  pub readonly height: Height,
  pub readonly roof: Roof,
  pub readonly openings: List<Opening>,
}
  claim every opening in @openings { opening.fits(@width, @height) }

  // The openings are in reading order, so that the order of drawing them makes no other house.
  // allow(slow-guard): only so many openings fit a wall, and a reader stops at the first clash.
  claim every i in 0..@openings.size {
    every j in 0..i {
      @openings[j].is_clear_of(@openings[i]) and @openings[j].precedes(@openings[i])
    }
  }

pub Facade is Json, Bytes

pub fn Facade.new(width: Width, height: Height, roof: Roof) -> Facade {
  Facade { width, height, roof, openings: [] }
}

pub fn Facade.has_room_for(self, span: Span) -> Bool {
  0 <= span.row < @height
    and 0 <= span.start < span.end <= @width
    and not @openings.any(opening => opening.cuts(span))
}

pub fn Facade.plan(self) -> Plan {
  Plan {
    rows: List.filled_by(@height, row => List.filled_by(@width, column => @tile(row, column))),
  }
}

fn Facade.tile(self, row: Int, column: Int) -> Tile {
  square = Span { row, start: column, end: column + 1 }
  opening = @openings.first_where(it => it.cuts(square)) else return :wall
  if opening.is_door { :door } else { :window }
}

pub fn Facade.with_roof(self, roof: Roof) -> Facade { Facade { ..self, roof } }

// Rows come and go at the top, so that a door stays on the ground.
pub fn Facade.resized(self, width: Width, height: Height) -> Facade {
  claim result.width == width and result.height == height and result.roof == @roof
  claim result.openings
    == @openings.map(it => it.lowered(height - @height)).filter(it => it.fits(width, height))

  openings = @openings.map(it => it.lowered(height - @height)).filter(it => it.fits(width, height))
  Facade { width, height, roof: @roof, openings }
}

pub fn Facade.with_opening(self, added: Opening) -> Facade {
  require added.fits(@width, @height)
  claim result.width == @width and result.height == @height and result.roof == @roof
  claim every it: Opening {
    result.openings.has(it) == (it == added or (@openings.has(it) and it.is_clear_of(added)))
  }

  kept = @openings.filter(it => it.is_clear_of(added))
  (before, after) = (kept.filter(it => it.precedes(added)), kept.filter(it => added.precedes(it)))
  Facade { ..self, openings: before + [added] + after }
}

pub fn Facade.without_openings_on(self, span: Span) -> Facade {
  Facade { ..self, openings: @openings.filter(it => not it.cuts(span)) }
}
