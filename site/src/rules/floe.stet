// The sea ice, and the round bodies that stand on it. Places are whole millimeters, with x running
// east and y running south. Other modules can only change a Floe through these methods, so no two
// bodies overlap whatever they do.

pub const side = 200_000
pub const body_width = 360
pub const neighborhood = 680

// A cell is so small that two bodies can't both have their centers in it.
const cell_side = 250
const cells_across = side / cell_side
const vacant = -1

pub type Coordinate = Int where 0 <= it < side
pub data Spot { x: Coordinate, y: Coordinate }

// Returns none for a place that's off the floe.
pub fn Spot.on_floe(x: Int, y: Int) -> Spot? {
  claim (result is not none) == (0 <= x < side and 0 <= y < side)
  claim if result is some(spot) { spot.x == x and spot.y == y }

  Spot { x: try Coordinate.of(x), y: try Coordinate.of(y) }
}

// Whether bodies at these two spots are clear of each other. They may touch.
pub fn are_apart(a: Spot, b: Spot) -> Bool {
  // Every claim about free space rests on this, so it has the 36 cm written out.
  claim result == ((a.x - b.x) * (a.x - b.x) + (a.y - b.y) * (a.y - b.y) >= 360 * 360)

  (across, down) = (a.x - b.x, a.y - b.y)
  across * across + down * down >= body_width * body_width
}

// Whether a body at one of these spots can feel one at the other.
pub spec fn are_neighbors(a: Spot, b: Spot) -> Bool {
  (a.x - b.x) * (a.x - b.x) + (a.y - b.y) * (a.y - b.y) < neighborhood * neighborhood
}

// A body is known by its position in `spots`. `cells` is an index that says who stands where.
pub type Floe { pub readonly spots: List<Spot>, cells: List<Int> }
  where cells.size == cells_across * cells_across
  // No two bodies overlap.
  claim every a in 0..@spots.size {
    every b in 0..@spots.size { a == b or are_apart(@spots[a], @spots[b]) }
  }
  // The index has every body, and nothing else.
  claim every body in 0..@spots.size { @cells[cell_of(@spots[body])] == body }
  claim every cell, body in @cells {
    body == vacant or (0 <= body < @spots.size and cell_of(@spots[body]) == cell)
  }

pub fn Floe.new() -> Floe {
  claim result.spots.is_empty()

  Floe { spots: [], cells: List.filled(cells_across * cells_across, vacant) }
}

fn cell_of(spot: Spot) -> Int { spot.y / cell_side * cells_across + spot.x / cell_side }

// Bodies that are apart have different cells, so the index has a place for each.
proof fn cells_differ(a: Spot, b: Spot) {
  claim if are_apart(a, b) { cell_of(a) != cell_of(b) }

  if cell_of(a) == cell_of(b) {
    prove a.x / cell_side == b.x / cell_side and a.y / cell_side == b.y / cell_side
    prove (a.x - b.x) * (a.x - b.x) < cell_side * cell_side
    prove (a.y - b.y) * (a.y - b.y) < cell_side * cell_side
  }
}

// Bodies that overlap are at most two cells from each other, so that's as far as a search need go.
proof fn overlaps_are_near(a: Spot, b: Spot) {
  claim are_apart(a, b) or ((a.x - b.x).abs() < body_width and (a.y - b.y).abs() < body_width)
}

proof fn neighbors_are_near(a: Spot, b: Spot) {
  claim if are_neighbors(a, b) {
    (a.x - b.x).abs() < neighborhood and (a.y - b.y).abs() < neighborhood
  }
}

// The first and last rows or columns that are within `reach` cells of a coordinate's own.
fn span(coordinate: Coordinate, reach: u8) -> (Int, Int) {
  middle = coordinate / cell_side
  (max(middle - reach, 0), min(middle + reach, cells_across - 1))
}

// Whether a body would fit at this spot if the body `mover` weren't in its way.
pub fn Floe.has_room(self, spot: Spot, mover: Int) -> Bool {
  claim result == every body in 0..@spots.size { body == mover or are_apart(@spots[body], spot) }

  (top, bottom) = span(spot.y, 2)
  (left, right) = span(spot.x, 2)
  prove every other in @spots {
    are_apart(other, spot)
      or (top <= other.y / cell_side <= bottom and left <= other.x / cell_side <= right)
  } by {
    overlaps_are_near(other, spot)
  }

  for row in top..=bottom {
    for column in left..=right {
      invariant every seen, other in @spots {
        seen == mover or are_apart(other, spot) or cell_of(other) >= row * cells_across + column
      }

      body = @cells[row * cells_across + column]
      if body != vacant and body != mover and not are_apart(@spots[body], spot) { return false }
    }
  }

  true
}

// Adds a body, if there's room for it.
pub fn Floe.add(edit self, spot: Spot) -> Bool {
  claim result == every other in old @spots { are_apart(other, spot) }
  claim @spots == if result { old @spots + [spot] } else { old @spots }

  if not @has_room(spot, vacant) { return false }
  prove every other in @spots {
    not are_apart(other, spot) or cell_of(other) != cell_of(spot)
  } by {
    cells_differ(other, spot)
  }

  @cells[cell_of(spot)] = @spots.size
  @spots.push(spot)
  true
}

// Moves a body, if there's room for it.
pub fn Floe.move(edit self, body: Size, to: Spot) -> Bool {
  require body < @spots.size
  claim result
    == every other in 0..@spots.size { other == body or are_apart((old @spots)[other], to) }
  claim result or identical(self, old self)
  claim @spots.size == old @spots.size
  claim @spots[body] == if result { to } else { old @spots[body] }
  claim every other in 0..@spots.size { other == body or @spots[other] == (old @spots)[other] }

  if not @has_room(to, body) { return false }
  prove every other in @spots { not are_apart(other, to) or cell_of(other) != cell_of(to) } by {
    cells_differ(other, to)
  }

  @cells[cell_of(@spots[body])] = vacant
  @cells[cell_of(to)] = body
  @spots[body] = to
  true
}

// Takes away all but the first `count` bodies.
pub fn Floe.keep_first(edit self, count: Size) {
  require count <= @spots.size
  claim @spots == (old @spots)[..count]

  for body in count..@spots.size { @cells[cell_of(@spots[body])] = vacant }
  @spots.truncate(count)
}

// Replaces `found` with the bodies around a spot, which are all those within `neighborhood` of it.
pub fn Floe.find_near(self, spot: Spot, edit found: List<Int>) {
  claim every body in found {
    0 <= body < @spots.size and are_neighbors(@spots[body], spot)
  }

  claim every body, other in @spots {
    if are_neighbors(other, spot) { found.has(body) }
  }

  found.clear()
  (top, bottom) = span(spot.y, 3)
  (left, right) = span(spot.x, 3)
  prove every other in @spots {
    not are_neighbors(other, spot)
      or (top <= other.y / cell_side <= bottom and left <= other.x / cell_side <= right)
  } by {
    neighbors_are_near(other, spot)
  }

  for row in top..=bottom {
    for column in left..=right {
      invariant every seen, other in @spots {
        found.has(seen)
          or not are_neighbors(other, spot)
          or cell_of(other) >= row * cells_across + column
      }

      body = @cells[row * cells_across + column]
      if body == vacant { continue }
      (across, down) = (@spots[body].x - spot.x, @spots[body].y - spot.y)
      if across * across + down * down < neighborhood * neighborhood { found.push(body) }
    }
  }
}
