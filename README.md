# gauge
Time-weighted averages and areas of levels that are sampled irregularly, such as tank levels and
queue lengths. Each level counts by how long it lasted, so the busy moments don't outweigh the quiet
ones. Summaries of neighboring spans can be joined later, and a report gives the totals for each
hour, shift or month.

Add it to a Stet program with `stet add PATH/TO/THIS/FOLDER local/gauge`.

```stet
import local/gauge { Settings, Summary }

fn main() {
  start = Clock.now()
  settings = Settings { shape: :held, max_silence: 5m, baseline: 10.0 }

  var first = Summary.new(settings)
  first.add(start, 2.0)
  first.add(start + 90s, 50.0)

  var second = Summary.new(settings)
  second.add(start + 100s, 0.0)
  second.add(start + 1h, 7.0)  // That gap is over 5 minutes, so it's uncovered.

  totals = first.join(second).totals
  if totals.average() is some(average) {
    // Prints "6.8 over 100s, with 400 above the baseline".
    Console.print("{average} over {totals.covered}, with {totals.area_above()} above the baseline")
  }
}
```

demo/main.stet is a longer example, with a sloping level and a stored summary.

| Setting | Default | What it means |
|-|-|-|
| `shape` | `:held` | A level stays until the next sample. With `:sloping`, a line is drawn to the next. |
| `max_silence` | none | A longer gap between samples adds no covered time and no area. |
| `baseline` | `0.0` | The level that `area_above` measures from. It must be finite. |

| On a `Summary` | What it does |
|-|-|
| `add(at, level)`, `add_int(at, level)` | Records an F64 or an Int at a Moment. Fails with `OutOfOrder` if that's before the latest sample, or with `NotFinite`. |
| `totals` | The totals from the first sample to the last. |
| `totals_until(now)` | The same, with the last level held until `now` if that's within the allowed silence. Fails with `OutOfOrder` if `now` is before the latest sample. |
| `join(other)` | Returns the summary of both, including the stretch between them. Fails with `:different_settings`, or with `:overlap`, which holds this summary's span and then the other's. |
| `span()`, `settings()` | The times of the first and last samples, and the settings it was made with. |

| On `Totals` | What it is |
|-|-|
| `covered` | The time that counts, as a Duration. |
| `average()` | The area divided by the covered time, or none if no time is covered. |
| `area(unit = 1s)` | The area beneath the levels. With `1h`, kW gives kWh. |
| `area_above(unit = 1s)` | The area above the baseline. Segments are split where they cross it. |

Join only neighbors. If Monday is joined to Wednesday, all of Tuesday is filled in as a gap between
two samples would be, unless `max_silence` rules that out, and Tuesday's own summary then overlaps
the result.

**Check a sample's time before you add it,** since no sample can be taken back. One that's dated a
year ahead by mistake fills in the time up to it, and so every later period of a report, unless
`max_silence` rules that out, and the next real one is refused with `OutOfOrder`.

To keep a summary for later, write it with `json.encode` or `bytes.encode`. In JSON, times and the
allowed silence are numbers of microseconds. A tool that reads numbers as floats may round those
beyond 2^53, such as times after the year 2255.

## Reports by period
A summary spans only its first sample to its last, so one for each hour would lose the level that's
carried into the hour. A `Report` takes the whole series and a list of borders, and cuts the totals
there. A border isn't a sample: a held level carries across it, a slope is cut where it stands, and
silence is judged on the whole gap between two samples. Periods may differ in length.

```stet
import local/gauge { Report, Settings }

fn hours(start: Moment, days: Int) -> List<Moment> {
  List.filled_by(days * 24 + 1, hour => start + hour * 1h)
}

fn main() {
  settings = Settings { shape: :held }
  january_1 = Moment.from_seconds(1_798_761_600)
  february_1 = january_1 + 31 * 24h

  var january = Report.new(settings, hours(january_1, 31))
  january.add(january_1 - 30m, 4.0)  // Samples outside the borders are taken too.
  january.add(january_1 + 45m, 20.0)
  january.add(january_1 + 150m, 0.0)

  // Prints 8, 20 and 10 for the first three hours. Nothing is covered in the rest yet.
  for period in january.periods_until(january_1 + 3h) {
    if period.totals.average() is some(average) { Console.print("{period.start}: {average}") }
  }

  (last_at, last_level) = (february_1 - 20m, 6.0)
  january.add(last_at, last_level)

  // Start February from January's last real sample, at the time that it was taken.
  var february = Report.new(settings, hours(february_1, 28))
  february.add(last_at, last_level)

  // The first sample after the border goes to both, since it ends a gap that they share.
  january.add(february_1 + 30m, 2.0)
  february.add(february_1 + 30m, 2.0)

  // Prints "2 level-hours, and then 3".
  before = january.totals_between(february_1 - 24h, february_1)
  after = february.totals_between(february_1, february_1 + 24h)
  Console.print("{before.area(1h)} level-hours, and then {after.area(1h)}")
}
```

Keep that last sample yourself, since a report doesn't give it back. Don't make one up at the
border, which would hide a silence and bend a slope. Each month's periods get just their own part of
the gap that they share, but both plain summaries hold all of it, so those overlap.

Or keep the one report, and extend it with further borders. Each adds a period at the end. Extending
isn't a sample, so the gap to the next one is shared among old and new periods as usual.

```stet
import local/gauge { Report, Settings }

fn main() {
  midnight = Moment.from_seconds(1_798_761_600)
  var report = Report.new(Settings {}, [midnight + 9h, midnight + 10h])
  report.add(midnight + 8h + 30m, 4.0)
  report.add(midnight + 9h + 45m, 20.0)

  // Extend first, and then add the sample that's past the old last border.
  report.extend([midnight + 11h, midnight + 12h])
  report.add(midnight + 11h + 30m, 0.0)

  // Prints "38 level-hours".
  Console.print("{report.totals_between(midnight + 9h, midnight + 12h).area(1h)} level-hours")
}
```

Extend when the borders become known as you go, or when you'll want totals across old and new
periods. Start a new report when the old one is finished and can be put away, since a report keeps
all its periods, and storing, joining or listing it goes through every one.

**Extend before you add a sample that's after the last border.** For all the time after that border
a report has just one sum, which it can't split. So an extension fails with `TooLate` exactly when
both of these hold:
- Some time after the report's last border is covered.
- One of the new borders is strictly between the first sample and the latest.

After `TooLate` the report is as it was. **Go on with a border at or after the latest sample,**
whose time is the failure's `latest`. That makes one longer period, and loses nothing. If you need
the borders that were refused, start a new report. Give it the last sample at or before the old last
border, and every sample since, which you must have kept yourself. If you start from just the
latest, the time from the border to that sample is in neither report's periods.

Reports that earlier versions stored are still read, with the same answers, but they lack that sum.
It can't be worked out if one had samples both before its first border and after its last when it
was stored, and anything outside its borders was covered. Such a report refuses every further border
with `TooLate`, even once it's stored again, and so does any join with it. Start a new one as above.

| On a `Report` | What it does |
|-|-|
| `Report.new(settings, borders)` | Fails with `:too_few` if there are fewer than two borders, or with `:not_increasing` unless they strictly increase. |
| `add(at, level)`, `add_int(at, level)` | Takes and refuses the same samples as a summary. |
| `extend(borders)` | Adds a period at the end for each border. Fails with `:not_increasing` unless they strictly increase from the last border, or else with `TooLate`, as above. An empty list changes nothing. |
| `periods()` | Every period in order, with its `start`, `end` and `totals`, even if nothing in it is covered. |
| `totals_between(start, end)` | The totals from one border to a later one. Fails with `:not_a_border` or `:end_not_after_start`. |
| `periods_until(now)`, `totals_between_until(start, end, now)` | The same, with the last level held until `now` as in `totals_until`. These also fail with `OutOfOrder` if `now` is before the latest sample. |
| `join(other)` | Joins as summaries do. Fails with `:different_settings`, `:different_borders` or `:overlap`, in that order. |
| `borders`, `summary` | Its borders, and the plain summary of all its samples. |

A report is stored as a summary is, with `json.encode` or `bytes.encode`. If it has samples on both
sides of its borders, it's stored with one more field, `overrun`, which is the sum after its last
border. Earlier versions skip that field in JSON, but can't read any report's bytes from this one.

## Accuracy and cost
Totals are kept as big integers, so they can't drift or overflow, and joins are exact for every
level and both shapes. An answer is rounded to the nearest F64 when you read it, which for an area
beyond an F64's range is an infinity. A summary's only earlier rounding is at a sloping crossing of
the baseline, whose area goes down to a multiple of 2^-1075 level-microseconds (less than 10^-323).
Those losses add up. At levels near 10^-323 they can be the whole of `area_above`, and at any level
they can send a total that's halfway between two F64s to the lower one.

A summary's size doesn't grow with its samples, and is about a kilobyte for ordinary levels. Adding
one took about 0.3 µs on the machine that this was written on, and over 1 µs at a crossing. Reading
an answer took about 0.1 µs.

A report's held totals are exact too. Where a border cuts a slope, an area may be rounded by less
than 10^-323 level-microseconds, and what one side of the border loses the other gains. A report's
size grows with its periods, and not with its samples. Adding a sample takes about twice as long as
for a summary, if its gap is in one period. That period is found by a binary search. Extending
doesn't walk through the periods that are there. Adding a sample and an hour, a million times over,
took about a second.

Totals between two borders take time for each period that they span. Reading the total since the
start after every hour of five years took 100 s, against 0.3 s for the last day's.

## What's proved
- No call panics, and every call on a `Summary`, a `Report` or their `Totals` ends. A negative
  `max_silence`, a baseline that isn't finite and a `unit` that isn't positive are ruled out by
  their types, so they would panic in your own code.
- A level or a baseline goes in as its exact value. `average`, `area` and `area_above` each give the
  F64 that's nearest to the exact quotient of the totals, with a tie going to the even one.
- Each sample adds just the time and area since the one before, held or sloping, and just the part
  of that area that's above the baseline (rounded at a crossing, as above). After too long a gap it
  adds nothing. `totals_until` adds the last level by the same rule.
- Reporting a held level again between two samples changes nothing, unless it breaks a silence that
  would have been too long.
- The average of a series of F64s is never outside its lowest and highest levels. That of Ints
  beyond 2^53 can be, since it's rounded to an F64.
- Joining the summaries of a series' two parts gives exactly the summary of one pass, and the
  grouping of several joins makes no difference if the parts are kept in order. `a.join(b)` equals
  `b.join(a)`, unless all their samples share one instant. Then `a.join(b)` takes `a` as the
  earlier.
- A join is refused exactly when the settings differ, or when each span starts before the other
  ends. A sample is refused exactly when it's not finite or out of order, and then changes nothing.
  Each failure is the first of those that applies, and holds the right times or spans.
- In every summary, even one that was read from altered text:
  - The covered time is the whole span, or is short of it by more than `max_silence`. So it's the
    whole span if there's no `max_silence`. If that's 0s, no time is covered.
  - The levels and the average are finite.
  - The area above the baseline is never negative, or less than it would be if dips were subtracted.
    Its only upper limit is what the largest F64s could give, which is far beyond any real gauge.
- To be stored, a summary or a report is first turned into a plain record, and it always comes back
  from that record unchanged. Any other record is either refused or read just as it stands. The
  step between the record and JSON or bytes is only tested.

And of reports:
- A report takes and refuses the same samples as a summary, and a refused one changes nothing. Its
  `summary` takes each of them by a plain summary's rule.
- Each sample adds to each period just the part of its gap that's inside that period. That's exact
  if the level is held, and within 2^-1075 level-microseconds if it slopes. Too long a gap adds
  nothing to any period. Reading as of a time adds the last level by the same rule.
- `periods` lists every period in order, and `totals_between` is the exact sum of those that it
  spans.
- Two reports of one series have exactly the same totals between any two borders that both have.
- No period's average is outside the lowest and highest levels of a series of F64s.
- Joining the reports of a series' two parts gives exactly the report of one pass. Which is the
  earlier is decided as for summaries.
- Borders, a range, a time to read as of and a join are each refused exactly when the table above
  says. A join's failure is the first that applies.
- Extending keeps a report's periods and its summary, and adds just the given borders. It gives
  exactly the report that the same samples would have made with all those borders from the start.
- An extension is refused exactly if its borders don't increase, or else if it's too late as
  described above, and then changes nothing. `TooLate` holds the last border and the latest sample's
  time. So borders that increase from the latest sample or later are never too late, except in those
  earlier stored reports and their joins.
- In every report, even one that was read from altered text:
  - The borders strictly increase, and the summary keeps the rules under "In every summary".
  - Each period's areas keep to a summary's limits. It covers no negative time, and no more than it
    shares with the samples' span.
  - What the summary has beyond the periods keeps to those limits too, for the time outside the
    borders. So together the periods never have more covered time than the summary, or more area
    above the baseline. They can have more plain area, if a level outside them is negative.
  - The sum after the last border keeps to those limits, and so does what it leaves for the time
    before the first. It's only unknown if there are samples on both sides of the borders, and
    something outside them is covered.
  - The totals between two borders that enclose every sample are exactly the summary's.

The laws about several calls are in proved.stet. The proofs take the claims of Stet's std and big as
given, and don't cover running out of memory.

## What's only tested
- Turning a stored summary's or report's record into JSON or bytes and back, and reading either as
  an earlier version wrote it.
- That any span and covered time which the reader accepts could come from some series. That's tried
  against every series of up to 7 µs.
- That reports can be joined in any grouping, and that reporting a held level again changes no
  period.
- Which failure is given for bad borders or a bad range, and the wording of all the messages.
- That adding a sample stays quick in a report with many periods. That's tried with a year of hours
  and a million samples. Extending is tried 100,000 times over.

The answers are also compared with two models: one adds up thin slices of time, and one works in
exact fractions, on any levels and times.

## What's checked at run time
A stored summary or report is refused as it's read if it breaks a rule under "In every summary" or
"In every report". Those rules are loose, and there's no checksum, so a wrong level, area, time or
setting that keeps to them is still read. JSON whose `max_silence_us` is missing or misspelled is
taken to have no limit on silence. A report's JSON that has lost its `overrun` is read as an earlier
version's.
