# gauge
This package averages levels that are sampled irregularly, such as tank levels and queue lengths.
Each level counts by how long it lasted, so the busy moments don't outweigh the quiet ones. It also
gives the time that's covered, the area beneath the levels, and the area above a baseline.

Add it to a Stet program with `stet add PATH/TO/THIS/FOLDER local/gauge`.

## Summarize a series
Make a `Summary`, add each sample in order of time, and read its totals.

```stet
import local/gauge { Settings, Summary }

fn main() {
  start = Clock.now()
  var queue = Summary.new(Settings { baseline: 10.0 })
  queue.add(start, 2.0)
  queue.add(start + 90s, 50.0)
  queue.add(start + 100s, 0.0)

  totals = queue.totals
  if totals.average() is some(average) {
    // Prints "6.8 over 100s, with 400 above the baseline".
    Console.print("{average} over {totals.covered}, with {totals.area_above()} above the baseline")
  }
}
```

The queue was 2 long for 90 seconds and 50 long for 10, so its average is 6.8.

| Setting | Default | What it means |
|-|-|-|
| `shape` | `:held` | A level stays until the next sample. With `:sloping`, a line is drawn to the next. |
| `max_silence` | none | A longer gap between samples adds no covered time and no area. |
| `baseline` | `0.0` | `area_above` measures from this level, which must be finite. |

| On a `Summary` | What it does |
|-|-|
| `add(at, level)`, `add_int(at, level)` | Records an F64 or an Int at a Moment. Fails with `NotFinite`, or else with `OutOfOrder` if that's before the latest sample. |
| `totals` | Holds the totals from the first sample to the last. |
| `totals_until(now)` | Gives them with the last level held flat until `now`, if that's within the allowed silence. Fails with `OutOfOrder` if `now` is before the latest sample. |
| `join(other)` | Gives the summary of both. Fails with `:different_settings`, or else with `:overlap`, which holds this summary's span and then the other's. |
| `span()`, `settings()` | Give the times of the first and last samples, and the settings. |

| On `Totals` | What it is |
|-|-|
| `covered` | The time that counts, as a Duration. |
| `average()` | The area divided by the covered time, or none if no time is covered. |
| `area(unit = 1s)` | The area beneath the levels. With `1h`, kW gives kWh. |
| `area_above(unit = 1s)` | The area above the baseline. Segments are split where they cross it. |

**Check a sample's time before you add it,** since no sample can be taken back. One that's dated a
year ahead by mistake fills in the time up to it, and so every later period of a report, unless
`max_silence` rules that out. The next real one is then refused with `OutOfOrder`.

## Join summaries
`early.join(late)` gives exactly the summary that one pass over both series would have made,
including the stretch between them. demo/main.stet joins two shifts into a day.

**Join only neighbors.** If Monday is joined to Wednesday, all of Tuesday is filled in like any gap
between two samples, unless `max_silence` rules that out. Tuesday's own summary then overlaps the
result.

## Report by period
A summary spans only its first sample to its last, so one for each hour would lose the level that's
carried into the hour. A `Report` takes the whole series and cuts its totals at the borders that you
give, which needn't be evenly spaced. A border isn't a sample: a held level carries across it, a
slope is cut where it stands, and silence is judged on the whole gap between two samples.

```stet
import local/gauge { Report, Settings }

fn main() {
  midnight = Moment.from_seconds(1_798_761_600)
  var report = Report.new(Settings {}, [midnight + 9h, midnight + 10h])
  report.add(midnight + 8h + 30m, 4.0)  // Samples outside the borders are taken too.
  report.add(midnight + 9h + 45m, 20.0)

  // Add more periods first, and then the sample that's past the old last border.
  report.extend([midnight + 11h, midnight + 12h])
  report.add(midnight + 11h + 30m, 0.0)

  // Prints 8, 20 and 20 for the three hours.
  for period in report.periods() {
    if period.totals.average() is some(average) { Console.print("{period.start}: {average}") }
  }

  // Prints "38 level-hours".
  Console.print("{report.totals_between(midnight + 9h, midnight + 12h).area(1h)} level-hours")
}
```

| On a `Report` | What it does |
|-|-|
| `Report.new(settings, borders)` | Fails with `:too_few` if there are fewer than two borders, or with `:not_increasing` unless they strictly increase. |
| `add(at, level)`, `add_int(at, level)` | Take and refuse the same samples as a summary. |
| `periods()` | Lists every period in order, with its `start`, `end` and `totals`, even if nothing in it is covered. |
| `totals_between(start, end)` | Gives the totals from one border to a later one. Fails with `:not_a_border` or `:end_not_after_start`. |
| `periods_until(now)`, `totals_between_until(start, end, now)` | Do the same, with the last level held as in `totals_until`. These also fail with `OutOfOrder` if `now` is before the latest sample. |
| `extend(borders)` | Adds a period at the end for each border. Fails with `:not_increasing` unless they strictly increase from the last border, or else with `TooLate`. An empty list changes nothing. |
| `join(other)` | Joins as summaries do. Fails with `:different_settings`, `:different_borders` or `:overlap`, in that order. |
| `borders`, `summary` | Hold its borders, and the plain summary of all its samples. |

### Extend a report
Extend when the borders become known as you go, or when you'll want totals across old and new
periods. Extending isn't a sample, so it doesn't end a silence.

**Extend before you add a sample that's after the last border.** For all the time after that border
a report has just one sum, its overrun, which it can't split. So as long as that sum is known (see
"Storage and earlier versions"), an extension fails with `TooLate` exactly when both of these hold:
- Some time after the report's last border is covered.
- One of the new borders is strictly between the first sample and the latest.

After `TooLate` the report is as it was. **Go on with a border at or after the latest sample,**
whose time is the failure's `latest`. That makes one longer period, and loses nothing. If you need
the borders that were refused, start a new report. Give it the last sample at or before the old last
border, and every sample since, which you must have kept yourself. If you start from just the
latest, the time from the border to that sample is in neither report's periods.

### Start the next report
A report keeps all its periods, and storing, joining or listing it goes through every one. So start
a new report when the old one is finished and can be put away.

Start February from January's last real sample, at the time that it was taken. Keep that sample
yourself, since a report doesn't give it back. Don't make one up at the border, which would hide a
silence and bend a slope. Then add the first sample after the border to both reports, since it ends
a gap that they share. Each month's periods get just their own part of that gap, but both plain
summaries hold all of it, so those overlap.

## Storage and earlier versions
Store a summary or a report with `json.encode` or `bytes.encode`, and read it with
`json.decode<Summary>` or `bytes.try_decode<Report>`, for example.

- Reading refuses anything that breaks a rule under "Even in altered data" below. Those rules are
  loose, and there's no checksum, so a wrong level, area, time or setting that keeps to them is
  read.
- JSON whose `max_silence_us` is missing or misspelled is taken to have no limit on silence.
- In JSON, times and the allowed silence are numbers of microseconds. A tool that reads numbers as
  floats may round those beyond 2^53, such as times after the year 2255.

A report with samples both before its first border and after its last is stored with one more field,
`overrun`. Earlier versions skip that field in JSON, and can't read any report's bytes from this
one.

What earlier versions stored is still read, with the same answers, but their reports lack that
field. JSON that has lost it is read as one of theirs. If such a report had samples on both sides of
its borders when it was stored, and anything outside them was covered, its overrun is unknown. It
then refuses every further border with `TooLate`, even after more samples or being stored again, and
so does any join with it. Start a new report, as after any `TooLate`.

## Accuracy and cost
Totals are kept as big integers, so they can't drift or overflow, and joins are exact for every
level and both shapes. An answer is rounded to the nearest F64 when you read it, which for an area
beyond an F64's range is an infinity. Held totals have no other rounding, and slopes have two:
- The area at a crossing of the baseline is rounded down to a multiple of 2^-1075
  level-microseconds, which is less than 10^-323. Those losses add up. At levels near 10^-323 they
  can be the whole of `area_above`, and at any level they can send a total that's halfway between
  two F64s to the lower.
- Where a border cuts a slope, an area may be rounded by less than 10^-323 level-microseconds. What
  one side of the border loses, the other gains.

A summary is about a kilobyte for ordinary levels, however many samples it has had. Adding a sample
took about 0.3 µs on the machine that this was written on, and over 1 µs at a crossing. Reading an
answer took about 0.1 µs.

A report grows with its periods, and not with its samples. Adding a sample takes about half as long
again as for a summary, if its gap is in one period. Neither adding nor extending walks through
periods that it doesn't touch: adding a sample and an hour, a million times over, took about a
second. But totals between two borders take time for each period that they span. Reading the total
since the start after every hour of five years took 100 s, against 0.3 s for the last day's.

## What's proved
The proofs take the claims of Stet's std and big as given, and don't cover running out of memory.
The laws about several calls are in proved.stet.

**Calls and refusals**
- No call panics, and every call on a `Summary`, a `Report` or their `Totals` ends. A negative
  `max_silence`, a baseline that isn't finite and a `unit` that isn't positive are ruled out by
  their types, so they would panic in your own code.
- A sample, a join, a report's borders, a range, a time to read as of and an extension are each
  refused exactly when this page says, and then nothing changes. Two spans overlap if each starts
  before the other ends.
- A refused sample, join or extension gives the first kind of failure that applies. `NotFinite`,
  `OutOfOrder`, `:overlap` and `TooLate` hold the right times.

**Answers**
- A level or a baseline goes in as its exact value. `average`, `area` and `area_above` each give the
  F64 that's nearest to the exact quotient of the totals, with a tie going to the even one.
- Each sample adds to a summary just the time, the area and the area above the baseline since the
  one before, rounded only as above. A report's `summary` follows the same rule, and each period
  gets just the part of the gap that's inside it. Too long a gap adds nothing. Reading as of a time
  adds the last level in the same way.
- Reporting a held level again between two samples doesn't change a summary, unless it breaks a
  silence that would have been too long.
- For a series of F64s, neither a summary's average nor a period's is ever outside the lowest and
  highest levels. That of Ints beyond 2^53 can be, since it's rounded to an F64.
- `periods` lists every period in order, and `totals_between` is the exact sum of those that it
  spans. Two reports of one series have the same totals between any two borders that both have.

**Joining, extending and storing**
- Joining the summaries or the reports of a series' two parts gives exactly those of one pass.
  Either may be the receiver, unless all their samples share one instant, when the receiver's come
  first. Summaries can be joined in any grouping that keeps them in order.
- Extending keeps a report's periods and its summary. It gives exactly the report that the same
  samples would have made with all the borders from the start.
- To be stored, a summary or a report is first turned into a plain record, and it always comes back
  from that record unchanged. Any other record is either refused or read just as it stands.

**Even in altered data**
- A summary's covered time is its whole span, or is short of that by more than `max_silence`. If
  `max_silence` is 0s, no time is covered.
- Its levels and its average are finite. Its area above the baseline is never negative, or less than
  it would be if dips were subtracted. That area's only upper limit is what the largest F64s could
  give, which is far beyond any real gauge.
- A report's borders strictly increase, and its summary keeps those rules.
- Each period's areas keep to a summary's limits. It covers no negative time, and no more than it
  shares with the samples' span.
- The rest of the summary keeps to those limits too, for the time outside the borders. So together
  the periods never have more covered time than the summary, or more area above the baseline. They
  can have more plain area, if a level outside them is negative.
- So do the overrun, and what it leaves for the time before the first border. It's only unknown if
  there are samples on both sides of the borders, and something outside them is covered.
- The totals between two borders that enclose every sample are exactly the summary's.

## What's only tested
- The step between a stored record and its JSON or bytes is only tested, as is reading what earlier
  versions wrote.
- Any span and covered time that the reader accepts could come from some series. That's tried
  against every series of up to 7 µs.
- Reports can be joined in any grouping, and reporting a held level again changes no period.
- Bad borders and bad ranges give the right failure, and every message has the right wording.
- Adding and extending stay quick in a report with many periods. That's tried with a million samples
  over a year of hours, and with 100,000 extensions.

The answers are also compared with two models. One adds up thin slices of time, and the other works
in exact fractions, on any levels and times.
