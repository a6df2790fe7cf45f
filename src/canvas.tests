test "every coordinate is written as to_fixed writes it, on both sides of each tie" {
  for tenths in 0..tenths_limit - 1 {
    tie = (F32(tenths) + 0.5) / 10.0
    (below, above) = (tie.nextafter(0.0), tie.nextafter(2000.0))
    var out = List<u8>()
    add_points(edit out, to_tenths([below, tie]), to_tenths([above, 0.0]))
    expect out.utf8() == "{below.to_fixed(1)},{above.to_fixed(1)} {tie.to_fixed(1)},0.0 "
  }
}
