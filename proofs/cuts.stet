// Why a piece of a line has totals that its levels could give, though its areas are rounded.
part of line

pub proof fn Amounts.sum_is_possible(self, other: Amounts, baseline: Int) {
  require @is_possible(baseline), other.is_possible(baseline)

  claim @plus(other).is_possible(baseline)
}

pub proof fn Amounts.sum_is_between(self, other: Amounts, low: Int, high: Int) {
  require @is_between(low, high), other.is_between(low, high)

  claim @plus(other).is_between(low, high)
}

pub proof fn Amounts.no_time_is_nothing(self, baseline: Int) {
  require @is_possible(baseline), @time == 0

  claim self == Amounts.zero()
}

pub proof fn Line.whole_is_exact(self, above: Int, baseline: Int) {
  require @length >= 0, is_doubled_area_above_zero(above, @from - baseline, @to - baseline, @length)

  claim @piece(0, @length, baseline)
    == Amounts { time: @length, area: (@from + @to) * @length, above }

  if @length == 0 { return }
  falling = Line { from: max(@from, @to), to: min(@from, @to), length: @length }
  falling.ends_are_exact(baseline)
  (high, low) = (falling.from - baseline, falling.to - baseline)
  if high > 0 and low < 0 {
    floor_is_unique(
      above,
      falling.above_until(@length, baseline),
      high * high * @length,
      high - low,
    )
  }

  prove above == falling.above_until(@length, baseline)
}

pub proof fn Line.floor_gives_area(self, cut: Int, floor: Int) {
  spec dividend = (@to - @from) * cut * cut

  require @length > 0, floor * @length <= dividend < (floor + 1) * @length

  claim @area_until(cut) == 2 * @from * cut + floor

  floor_is_unique(floor, dividend.floor_div(@length), dividend, @length)
}

pub proof fn Line.nothing_more_is_above(self, cut: Int, above: Int, baseline: Int) {
  require @length > 0, @from >= @to, cut <= @length
  require (@from - @to) * cut > (@from - baseline) * @length
  require is_doubled_area_above_zero(above, @from - baseline, @to - baseline, @length)

  claim @above_until(cut, baseline) == above

  prove (@from - @to) * @length > (@from - baseline) * @length

  @whole_is_exact(above, baseline)
  @ends_are_exact(baseline)
}

proof fn floor_is_unique(a: Int, b: Int, dividend: Int, divisor: Int) {
  require a * divisor <= dividend < (a + 1) * divisor, b * divisor <= dividend < (b + 1) * divisor

  claim a == b
}

proof fn Line.ends_are_exact(self, baseline: Int) {
  spec above = @above_until(@length, baseline)

  require @length > 0, @from >= @to

  claim @area_until(0) == 0 and @above_until(0, baseline) == 0
  claim @area_until(@length) == (@from + @to) * @length
  claim is_doubled_area_above_zero(above, @from - baseline, @to - baseline, @length)

  @area_is_floor(0)
  @area_is_floor(@length)
}

pub proof fn Line.area_is_floor(self, cut: Int) {
  spec exact = (2 * @from * @length + (@to - @from) * cut) * cut

  require @length > 0

  claim @area_until(cut) * @length <= exact < (@area_until(cut) + 1) * @length
}

proof fn Line.above_is_floor(self, cut: Int, baseline: Int) {
  spec scale = (@from - @to) * @length
  spec top = max((@from - baseline) * @length, 0)
  spec left = max((@from - baseline) * @length - (@from - @to) * cut, 0)
  spec above = @above_until(cut, baseline)

  require @length > 0, @from > @to, 0 <= cut

  claim above * scale <= top * top - left * left < (above + 1) * scale

  (height, fall) = (@from - baseline, @from - @to)
  if fall * cut <= height * @length {
    @area_is_floor(cut)
    prove above == @area_until(cut) - 2 * baseline * cut
    exact = (2 * height * @length - fall * cut) * cut
    scale_floor(above, exact, @length, fall)
    prove fall * cut >= 0
    prove top == height * @length and left == height * @length - fall * cut
    prove top * top - left * left == exact * fall
  } else if height > 0 {
    prove above * fall <= height * height * @length < (above + 1) * fall
    scale_floor(above, height * height * @length, fall, @length)
  }
}

proof fn scale_floor(floor: Int, dividend: Int, divisor: Int, factor: Int) {
  require factor > 0, floor * divisor <= dividend < (floor + 1) * divisor

  claim floor * divisor * factor <= dividend * factor < (floor + 1) * divisor * factor
}

pub proof fn Line.piece_is_accurate(self, start: Int, end: Int, baseline: Int) {
  require 0 <= start <= end <= @length

  claim @is_accurate(@piece(start, end, baseline), start, end, baseline)

  if start == end { return }
  if @from == @to {
    @level_is_exact(start, baseline)
    @level_is_exact(end, baseline)
  } else if @from > @to {
    @area_is_floor(start)
    @area_is_floor(end)
    @above_is_floor(start, baseline)
    @above_is_floor(end, baseline)
  } else {
    backward = Line { from: @to, to: @from, length: @length }
    backward.area_is_floor(@length - start)
    backward.area_is_floor(@length - end)
    backward.above_is_floor(@length - start, baseline)
    backward.above_is_floor(@length - end, baseline)
  }
}

pub proof fn Line.level_is_exact(self, cut: Int, baseline: Int) {
  require @from == @to, 0 <= cut <= @length

  claim @area_until(cut) == 2 * @from * cut
  claim @above_until(cut, baseline) == 2 * max(@from - baseline, 0) * cut
}

pub proof fn Line.piece_is_possible(self, start: Int, end: Int, baseline: Int) {
  spec piece = @piece(start, end, baseline)

  require 0 <= start <= end <= @length

  claim piece.is_between(min(@from, @to), max(@from, @to))
  claim if fixed.is_in_range(baseline) and fixed.is_in_range(@from) and fixed.is_in_range(@to) {
    piece.is_possible(baseline)
  }

  if start == end { return }
  if @from >= @to {
    @fall_is_bounded(start, end, baseline)
  } else {
    backward = Line { from: @to, to: @from, length: @length }
    backward.fall_is_bounded(@length - end, @length - start, baseline)
  }

  piece.bounded_is_possible(min(@from, @to), max(@from, @to), baseline)
}

// Whether these are all above the baseline, or all below it, or have a triangle's worth each side.
spec fn Amounts.is_bounded(self, low: Int, high: Int, baseline: Int) -> Bool {
  below = @above - (@area - 2 * baseline * @time)
  @is_between(low, high)
    and @above >= 0
    and below >= 0
    and (@above == 0
      or below == 0
      or (@above <= (high - baseline) * @time and below <= (baseline - low) * @time))
}

proof fn Line.fall_is_bounded(self, start: Int, end: Int, baseline: Int) {
  spec piece = @piece(start, end, baseline)

  require 0 <= start < end <= @length, @from >= @to

  claim piece.is_bounded(@to, @from, baseline)

  (height, fall) = (@from - baseline, @from - @to)
  prove 0 <= fall * start <= fall * end <= fall * @length
  @compare_with_level(start, end, @from)
  @compare_with_level(start, end, @to)
  @compare_with_level(start, end, baseline)
  if fall * start <= height * @length < fall * end {
    peak = @above_until(end, baseline)
    prove peak * fall <= height * height * @length < (peak + 1) * fall
    time = end - start
    multiply(height * @length - fall * start, height * @length, fall * time)
    @compare_with_peak(start, baseline, peak, height * time)
    multiply(fall * end - height * @length, (fall - height) * @length, fall * time)
    @compare_with_peak(end, baseline, peak, (fall - height) * time)
  }
}

proof fn square_is_positive(side: Int) { claim side * side >= 0 }

proof fn multiply(side: Int, a: Int, b: Int) {
  require 0 <= side <= a, side <= b

  claim side * side <= a * b
}

// Rounding can't take a piece's area past that of a whole level which the piece doesn't pass.
proof fn Line.compare_with_level(self, start: Int, end: Int, level: Int) {
  spec area = @area_until(end) - @area_until(start)
  spec excess = 2 * (@from - level) * @length - (@from - @to) * (start + end)

  require start <= end, @length > 0

  claim if excess >= 0 { area >= 2 * level * (end - start) }
  claim if excess <= 0 { area <= 2 * level * (end - start) }

  @area_is_floor(start)
  @area_is_floor(end)
  extra = area - 2 * level * (end - start)
  prove (extra - 1) * @length < excess * (end - start) < (extra + 1) * @length
  keeps_sign(extra, excess, end - start, @length)
}

proof fn keeps_sign(number: Int, excess: Int, time: Int, length: Int) {
  require time >= 0, length > 0, (number - 1) * length < excess * time < (number + 1) * length

  claim if excess >= 0 { number >= 0 }
  claim if excess <= 0 { number <= 0 }
}

// The running area over the baseline peaks at the crossing, and is a triangle short of that at a
// cut.
proof fn Line.compare_with_peak(self, cut: Int, baseline: Int, peak: Int, bound: Int) {
  spec height = @from - baseline
  spec fall = @from - @to
  spec side = height * @length - fall * cut
  spec net = @area_until(cut) - 2 * baseline * cut

  require @length > 0, fall > 0, side * side <= bound * fall * @length
  require peak * fall <= height * height * @length < (peak + 1) * fall

  claim 0 <= peak - net <= bound

  @area_is_floor(cut)
  scale_floor(net, (2 * height * @length - fall * cut) * cut, @length, fall)
  scale_floor(peak, height * height * @length, fall, @length)
  scale = fall * @length
  square_is_positive(side)
  prove (peak - net - 1) * scale < side * side < (peak - net + 1) * scale
  keeps_sign(peak - net, side * side, 1, scale)
  keeps_sign(peak - net - bound, side * side - bound * scale, 1, scale)
}

proof fn Amounts.bounded_is_possible(self, low: Int, high: Int, baseline: Int) {
  require @time >= 0, low <= high, @is_bounded(low, high, baseline)

  claim if fixed.is_in_range(baseline) and fixed.is_in_range(low) and fixed.is_in_range(high) {
    @is_possible(baseline)
  }

  if not (fixed.is_in_range(baseline) and fixed.is_in_range(low) and fixed.is_in_range(high)) {
    return
  }

  largest = fixed.largest()
  below = @above - (@area - 2 * baseline * @time)
  prove @is_between(-largest, largest)
  fits_the_room(@above, below, largest - baseline, largest + baseline, @time)
}

proof fn fits_the_room(above: Int, below: Int, up: Int, down: Int, time: Int) {
  require up >= 0, down >= 0
  require (above == 0 and below <= 2 * down * time)
    or (below == 0 and above <= 2 * up * time)
    or (above <= up * time and below <= down * time)

  claim down * above + up * below <= 2 * up * down * time
}
