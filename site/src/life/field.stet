// A number for each square meter of the floe, which can be read smoothly at any place.
import shading { Vec2, mix, vec2 }
import ../rules/floe

pub const across = floe.side / 1000

// The values come in rows from the north. Each is for the place at its square's north-west corner.
pub data Field { values: List<F32> } where values.size == across * across

pub fn Field.new() -> Field { Field { values: List.filled(across * across, F32(0)) } }

// The square that a coordinate is in, and how far through that it is. Past an edge, it's the edge.
inline fn locate(coordinate: F32) -> (Int, F32) {
  square = coordinate.to_int_clamped(0, across - 2)
  (square, (coordinate - F32(square)).clamp(0, 1))
}

pub fn Field.at(self, place: Vec2) -> F32 {
  (column, east) = locate(place.x)
  (row, south) = locate(place.y)
  corner = row * across + column
  northern = mix(@values[corner], @values[corner + 1], east)
  mix(northern, mix(@values[corner + across], @values[corner + across + 1], east), south)
}

// The way in which the field grows fastest, scaled by how much it grows in a meter.
pub fn Field.slope_at(self, place: Vec2) -> Vec2 {
  (east, south) = (vec2(0.5, 0), vec2(0, 0.5))
  vec2(@at(place + east) - @at(place - east), @at(place + south) - @at(place - south))
}

// Shares an amount among the four values around a place.
pub fn Field.add(edit self, place: Vec2, amount: F32) {
  (column, east) = locate(place.x)
  (row, south) = locate(place.y)
  corner = row * across + column
  @values[corner] += amount * (1 - east) * (1 - south)
  @values[corner + 1] += amount * east * (1 - south)
  @values[corner + across] += amount * (1 - east) * south
  @values[corner + across + 1] += amount * east * south
}

pub fn Field.clear(edit self) { @values.fill(0) }

pub fn Field.blur(edit self) {
  for line in 0..across { @blur_line(line * across, 1) }
  for line in 0..across { @blur_line(line, across) }
}

fn Field.blur_line(edit self, start: Int, stride: Int) {
  var before: F32 = 0
  for k in 0..across - 1 {
    index = start + k * stride
    here = @values[index]
    @values[index] = (before + here + @values[index + stride]) / 3
    before = here
  }
}
