// Writes the points of the picture's curves, which are nearly all of its bytes.
part of canvas

// Every coordinate is below this many tenths of a pixel, since no section is as tall as it's wide.
const tenths_limit = page_width * 10

// The text of each coordinate, such as "240.5", in the bytes of one word.
const numerals: List<u64> =
  List.filled_by(tenths_limit, tenths => { "{tenths / 10}.{tenths % 10}".bytes.load_le64_padded() })

// Two coordinates and their separators, with room to store the second as a whole word.
const max_point_bytes = 16

// Rounds each as `to_fixed(1)` does. In an F64, the product and the sum are exact.
pub simd fn to_tenths(pixels: [F32]) -> List<u16> {
  var tenths = List.filled(pixels.size, u16(0))
  for i, pixel in pixels {
    tenths[i] = u16(
      (F64(pixel) * 10.0 + 0.5).floor().to_int(0, tenths_limit - 1) else panic("it's on the page")
    )
  }

  tenths
}

// Returns where the coordinate and its separator end.
inline fn store(edit out: [u8], at: Size, tenths: u16, separator: u8) -> Size {
  numeral = numerals[tenths]
  end = at + (Int(numeral.bit_width()) + 7) / 8
  out.store_le64(at, numeral)
  out[end] = separator
  end + 1
}

// Appends "x,y " for each point, given in tenths of a pixel.
simd fn add_points(edit out: List<u8>, xs: [u16], ys: [u16]) {
  require xs.size == ys.size

  var at = out.size
  out.grow_by(xs.size * max_point_bytes, 0)
  edit bytes = out[..]
  for i, x in xs {
    at = store(edit bytes, at, x, ',')
    at = store(edit bytes, at, ys[i], ' ')
  }

  out.truncate(at)
}
