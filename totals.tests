// These count in the smallest units, where a cut's rounding is as large as the levels themselves.
fn piece(from: Int, to: Int, length: Int, start: Int, end: Int, baseline: Int = 0) -> Totals {
  (first, last) = (Integer.from_int(from), Integer.from_int(to))
  segment = Segment { from: first, to: last, length: length * 1us }
  Totals.of_piece(segment, start * 1us, end * 1us, Integer.from_int(baseline))
}

test "a line is cut where it stands, whether it rises or falls" {
  middle = each(piece(0, 40, 4, 1, 3, baseline: 20), piece(40, 0, 4, 1, 3, baseline: 20))
  expect middle.covered == 2us
  expect middle.doubled_area == Integer.from_int(80)
  expect middle.doubled_area_above == Integer.from_int(10)
}

test "a segment's pieces add up, and each has totals that its levels could give" {
  (from, to, baseline) = (each(-4..=4), each(-4..=4), each(0, 1))
  for length in 0..=7 {
    for end in 0..=length {
      for start in 0..=end {
        part = piece(from, to, length, start, end, baseline)
        expect piece(from, to, length, 0, start, baseline).plus(part)
          == piece(from, to, length, 0, end, baseline)

        area = part.doubled_area.to_int() else panic("it's small")
        above = part.doubled_area_above.to_int() else panic("it's small")
        time = 2 * (end - start)
        expect min(from, to) * time <= area <= max(from, to) * time
        expect max(area - baseline * time, 0) <= above <= max(max(from, to) - baseline, 0) * time
      }
    }
  }
}
