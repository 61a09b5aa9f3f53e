// Why a piece of a line has totals that its levels could give, though its areas are rounded.
part of segment

pub proof fn Line.whole_is_exact(self, above: Int, baseline: Int) {
  require @length >= 0, is_doubled_area_above_zero(above, @from - baseline, @to - baseline, @length)

  claim @piece(0, @length, baseline)
    == Amounts { time: @length, area: (@from + @to) * @length, above }

  if @length == 0 { return }
  falling = Line { from: max(@from, @to), to: min(@from, @to), length: @length }
  falling.ends_are_exact(baseline)
  (high, low) = (falling.from - baseline, falling.to - baseline)
  if high > 0 and low < 0 {
    floor_is_unique(
      above,
      falling.above_until(@length, baseline),
      high * high * @length,
      high - low,
    )
  }
}

pub proof fn Line.floor_gives_area(self, cut: Int, floor: Int) {
  spec dividend = (@to - @from) * cut * cut

  require @length > 0, floor * @length <= dividend < (floor + 1) * @length

  claim @area_until(cut) == 2 * @from * cut + floor
}

pub proof fn Line.nothing_more_is_above(self, cut: Int, above: Int, baseline: Int) {
  require @length > 0, @from >= @to, cut <= @length
  require (@from - @to) * cut > (@from - baseline) * @length
  require is_doubled_area_above_zero(above, @from - baseline, @to - baseline, @length)

  claim @above_until(cut, baseline) == above

  prove (@from - @to) * @length > (@from - baseline) * @length
}

proof fn floor_is_unique(a: Int, b: Int, dividend: Int, divisor: Int) {
  require a * divisor <= dividend < (a + 1) * divisor, b * divisor <= dividend < (b + 1) * divisor

  claim a == b
}

proof fn Line.ends_are_exact(self, baseline: Int) {
  spec above = @above_until(@length, baseline)

  require @length > 0, @from >= @to

  claim @area_until(0) == 0 and @above_until(0, baseline) == 0
  claim @area_until(@length) == (@from + @to) * @length
  claim is_doubled_area_above_zero(above, @from - baseline, @to - baseline, @length)
}

proof fn Line.area_is_floor(self, cut: Int) {
  spec exact = (2 * @from * @length + (@to - @from) * cut) * cut

  require @length > 0

  claim @area_until(cut) * @length <= exact < (@area_until(cut) + 1) * @length
}

proof fn Line.above_is_floor(self, cut: Int, baseline: Int) {
  spec scale = (@from - @to) * @length
  spec top = max((@from - baseline) * @length, 0)
  spec left = max((@from - baseline) * @length - (@from - @to) * cut, 0)
  spec above = @above_until(cut, baseline)

  require @length > 0, @from > @to, 0 <= cut

  claim above * scale <= top * top - left * left < (above + 1) * scale

  (height, fall) = (@from - baseline, @from - @to)
  if fall * cut <= height * @length {
    @area_is_floor(cut)
    prove above == @area_until(cut) - 2 * baseline * cut
    prove top == height * @length and left == height * @length - fall * cut
  } else if height > 0 {
    scale_floor(above, height * height * @length, fall, @length)
  }
}

proof fn scale_floor(floor: Int, dividend: Int, divisor: Int, factor: Int) {
  require factor > 0, floor * divisor <= dividend < (floor + 1) * divisor

  claim floor * divisor * factor <= dividend * factor < (floor + 1) * divisor * factor
}

pub proof fn Line.piece_is_accurate(self, start: Int, end: Int, baseline: Int) {
  require 0 <= start <= end <= @length

  claim @is_accurate(@piece(start, end, baseline), start, end, baseline)

  if start == end { return }
  if @from > @to {
    @area_is_floor(start)
    @area_is_floor(end)
    @above_is_floor(start, baseline)
    @above_is_floor(end, baseline)
  } else if @from < @to {
    backward = Line { from: @to, to: @from, length: @length }
    backward.area_is_floor(@length - start)
    backward.area_is_floor(@length - end)
    backward.above_is_floor(@length - start, baseline)
    backward.above_is_floor(@length - end, baseline)
  }
}

pub proof fn Line.piece_is_possible(self, start: Int, end: Int, baseline: Int) {
  spec piece = @piece(start, end, baseline)

  require 0 <= start <= end <= @length

  claim piece.is_between(min(@from, @to), max(@from, @to))
  claim if fixed.is_in_range(baseline) and fixed.is_in_range(@from) and fixed.is_in_range(@to) {
    piece.is_possible(baseline)
  }

  if start == end { return }

  // A piece of a rising line is a piece of the same line run backward.
  if @from >= @to {
    @fall_is_bounded(start, end, baseline)
  } else {
    backward = Line { from: @to, to: @from, length: @length }
    backward.fall_is_bounded(@length - end, @length - start, baseline)
  }

  piece.bounded_is_possible(min(@from, @to), max(@from, @to), baseline)
}

proof fn Line.fall_is_bounded(self, start: Int, end: Int, baseline: Int) {
  spec piece = @piece(start, end, baseline)

  require 0 <= start < end <= @length, @from >= @to

  claim piece.is_bounded(@to, @from, baseline)

  (height, fall) = (@from - baseline, @from - @to)
  prove 0 <= fall * start <= fall * end <= fall * @length

  // The piece's area is bounded by the line's two ends, and by the baseline if it doesn't cross.
  @compare_with_level(start, end, @from)
  @compare_with_level(start, end, @to)
  @compare_with_level(start, end, baseline)
  if fall * start <= height * @length < fall * end {
    peak = @above_until(end, baseline)
    time = end - start
    multiply(height * @length - fall * start, height * @length, fall * time)
    @compare_with_peak(start, baseline, peak, height * time)
    multiply(fall * end - height * @length, (fall - height) * @length, fall * time)
    @compare_with_peak(end, baseline, peak, (fall - height) * time)
  }
}

proof fn square_is_positive(side: Int) { claim side * side >= 0 }

proof fn multiply(side: Int, a: Int, b: Int) {
  require 0 <= side <= a, side <= b

  claim side * side <= a * b
}

// Rounding can't take a piece's area past that of a whole level which the piece doesn't pass.
proof fn Line.compare_with_level(self, start: Int, end: Int, level: Int) {
  spec area = @area_until(end) - @area_until(start)
  spec excess = 2 * (@from - level) * @length - (@from - @to) * (start + end)

  require start <= end, @length > 0

  claim if excess >= 0 { area >= 2 * level * (end - start) }
  claim if excess <= 0 { area <= 2 * level * (end - start) }

  extra = area - 2 * level * (end - start)
  keeps_sign(extra, excess, end - start, @length)
}

proof fn keeps_sign(number: Int, excess: Int, time: Int, length: Int) {
  require time >= 0, length > 0, (number - 1) * length < excess * time < (number + 1) * length

  claim if excess >= 0 { number >= 0 }
  claim if excess <= 0 { number <= 0 }
}

// The running area over the baseline peaks at the crossing, and is a triangle short of that at a
// cut.
proof fn Line.compare_with_peak(self, cut: Int, baseline: Int, peak: Int, bound: Int) {
  spec height = @from - baseline
  spec fall = @from - @to
  spec side = height * @length - fall * cut
  spec net = @area_until(cut) - 2 * baseline * cut

  require @length > 0, fall > 0, side * side <= bound * fall * @length
  require peak * fall <= height * height * @length < (peak + 1) * fall

  claim 0 <= peak - net <= bound

  @area_is_floor(cut)
  scale_floor(net, (2 * height * @length - fall * cut) * cut, @length, fall)
  scale = fall * @length
  square_is_positive(side)
  keeps_sign(peak - net, side * side, 1, scale)
}

proof fn triangle_is_bounded(area: Int, height: Int, depth: Int, length: Int) {
  require height > 0, depth > 0, length >= 0
  require area * (height + depth) <= height * height * length < (area + 1) * (height + depth)

  claim area >= 0 and area >= (height - depth) * length
  claim area <= height * length
}
