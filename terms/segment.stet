// The terms that the claims in segment.stet are written in.
part of segment

pub spec data Line { from: Int, to: Int, length: Int }

// The area from the line's start to a cut, rounded down.
pub spec fn Line.area_until(self, cut: Int) -> Int {
  opaque
  if @length <= 0 { return 0 }
  2 * @from * cut + ((@to - @from) * cut * cut).floor_div(@length)
}

// The part of that area that's above the baseline, for a line that doesn't rise.
pub spec fn Line.above_until(self, cut: Int, baseline: Int) -> Int {
  opaque
  (height, fall) = (@from - baseline, @from - @to)
  if fall * cut <= height * @length { return @area_until(cut) - 2 * baseline * cut }
  if height <= 0 or fall <= 0 { 0 } else { (height * height * @length).floor_div(fall) }
}

// A running total along the line. It's counted from the high end, so it's negative if that's last.
pub spec fn Line.mark(self, cut: Int, baseline: Int) -> Amounts {
  if @from >= @to {
    return Amounts { time: cut, area: @area_until(cut), above: @above_until(cut, baseline) }
  }

  backward = Line { from: @to, to: @from, length: @length }
  rest = @length - cut
  Amounts {
    time: -rest,
    area: -backward.area_until(rest),
    above: -backward.above_until(rest, baseline),
  }
}

// As the difference of two running totals, pieces add up to the same wherever the line is cut.
pub spec fn Line.piece(self, start: Int, end: Int, baseline: Int) -> Amounts {
  @mark(end, baseline).minus(@mark(start, baseline))
}

// Whether these are a piece's amounts by plain geometry: exactly if the line is level, and to
// within less than one unit of doubled area if it slopes.
pub spec fn Line.is_accurate(self, piece: Amounts, start: Int, end: Int, baseline: Int) -> Bool {
  opaque
  if piece.time != end - start { return false }
  if @from == @to or start == end {
    return piece.area == 2 * @from * piece.time
      and piece.above == 2 * max(@from - baseline, 0) * piece.time
  }

  // The levels at the cuts, and their heights above the baseline, are scaled by the length.
  rise = @to - @from
  (first, last) = (@from * @length + rise * start, @from * @length + rise * end)
  (near, far) = (max(first - baseline * @length, 0), max(last - baseline * @length, 0))
  is_within_one(piece.area, (first + last) * piece.time, @length)
    and is_within_one(piece.above, far * far - near * near, rise * @length)
}

spec fn is_within_one(number: Int, dividend: Int, divisor: Int) -> Bool {
  size = max(divisor, -divisor)
  -size < number * divisor - dividend < size
}

pub spec fn Segment.line(self) -> Line {
  Line { from: @from.value(), to: @to.value(), length: @length.micros() }
}

// Whether this is twice the area above zero of a line from start to end, rounded down.
pub spec fn is_doubled_area_above_zero(area: Int, start: Int, end: Int, length: Int) -> Bool {
  if start <= 0 and end <= 0 { return area == 0 }
  if start >= 0 and end >= 0 { return area == (start + end) * length }
  (height, depth) = if start > 0 { (start, -end) } else { (end, -start) }
  area * (height + depth) <= height * height * length < (area + 1) * (height + depth)
}
