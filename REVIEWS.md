# Reviews

## 2027-01-06, at 98217f4
No bug was found in the code. One piece of advice in README.md loses data if it's followed.
Levels below are held, with no limit on silence, unless a case says otherwise.

### What was tried
All of it ran from separate programs that added the package with `stet add`, apart from the demo.
- The README's three examples, which print what they say, and the demo.
- 20,000 random histories of adding, joining, extending, storing and reading as of a time, against
  a model in exact fractions that was written for this review. They had both shapes, many ties,
  samples on and outside the borders, gaps at the allowed silence and 1 µs over it, the extreme F64s
  and Ints, and spans of thousands of years. Every answer and refusal matched.
- A sample and an extension for each of a million hours, on time, late and refused, and then storing,
  joining and listing that report. Each job took under 6 s, and about ten times as long as for
  100,000 hours.
- A stored report cut short at every byte, doubled, read as a summary, or given a level of ten
  million digits. All were refused. Every change of one byte, in JSON and in bytes, was refused or
  gave a report that could be used and stored again. Nothing panicked.

### Wrong advice in README.md
It says that after `TooLate` "you can still start a new one from the last sample".
- **Input:** Borders 09:00 and 10:00. Samples 4 at 08:30, 20 at 09:45 and 0 at 10:30. Extending with
  11:00 fails with `TooLate`. Start a report for 10:00 to 11:00 from the last sample, and add 0 at
  11:00.
- **Right answer:** That hour covers 60 minutes and averages 10, since 20 was held until 10:30.
- **What happened:** It covers 30 minutes and averages 0, with no failure. Ten level-hours are in
  neither report's periods. Starting from the 09:45 sample gives the right answer, and this review's
  next commit makes the README say so.

### Known gaps, for the owner to decide
Each is named in README.md or NOTES.md, and was tried. The worst is first.
1. **Should one early sample be able to end extending for good?** The ticket refuses only borders
   that don't increase, and says that stored reports can be extended. The report above gets `TooLate`
   even if its third sample is 1 µs past 10:00, and whatever border it's offered. That's the position
   of a report started from last month's sample, as the README shows. An outage does similar harm:
   with the same borders and 3 at 09:00 and at 11:05, extending with 11:00 and 12:00 is refused, and
   only one long period is accepted. `add` gives no warning, and no sample can be taken back.
2. **Should stored data have a checksum, or at least have to state its silence limit?** Store a
   report for 09:00 to 12:00, with 30 minutes of silence allowed, and 6 at 09:00 and 8 at 09:20.
   - Drop or misspell `max_silence_us` in its JSON, and it's read as having no limit. After 0 at
     12:00 it covers 180 minutes with average 7.78, where it should cover 20 with average 6.
   - Change the last level to 9, and as of 09:40 it averages 7.5, where it should be 7.
   - Add 200 digits to both of its areas above the baseline, and it's still read.
3. **Should a join that skips a neighbor be silent?** Monday and Wednesday stay at 1, and Tuesday at
   9. Join Monday to Wednesday, and Tuesday is fully covered with average 1. The real Tuesday is then
   refused as an overlap.
4. **Should a join within one instant depend on the receiver?** One report has only 1 at 09:00, and
   another only 9 at 09:00. As of 10:00, their join averages 9 one way round and 1 the other.

The other named limits showed as described, and are unlikely to hurt anyone: crossings at levels near
10^-323, averages of Ints beyond 2^53, and areas beyond an F64's range.

## 2027-01-06, a second review, at 5a49457
No bug was found. This one looked where the review above didn't, and has the same defaults.

### What was tried
- Three small calls over the package, built for Python, JavaScript and WebAssembly, on 5,000 random
  reports with both shapes, times before 1970, and levels and baselines of every size. Python's
  answers matched exact fractions, and the other two gave the same answers and stored text.
- Those reports' JSON after jq, Node and Python had rewritten it, with sorted keys, escapes, CR LF
  and a byte-order mark. Also reports inside a caller's own records, Maps, lists and optionals, and
  several in one run of bytes. All read back equal.
- Every series of up to two samples at each of nine hours, with both shapes, four settings for
  silence and 15 extensions: 2.4 million cases. `TooLate` came exactly when the README says, and
  extending one border at a time agreed with extending once. The README's way to start next month,
  and its corrected advice after `TooLate`, both gave exactly the periods of one long report.
- 400,000 samples with many ties, reported by 64 tasks at once, and joined in a random grouping with
  either as the receiver. That equaled one pass.
- One slope across a million periods, built from known answers. All were right, in under 3 s.
- The message of each of a report's refusals, which named the right times, and `stet release` on a
  clone, which passed.

### Known gaps, for the owner to decide
The four above still stand. These break no stated rule. The worst is first.

5. **Should one wrong timestamp be able to stop a report?** Borders 09:00, 10:00 and 11:00. Add 4 at
   09:00, and 4 at 09:00 a year later by mistake. Both hours are now fully covered with average 4,
   and the real 20 at 09:30 is refused with `OutOfOrder`. No sample can be taken back.
6. **Should reading refuse a period that contradicts its own summary?** This adds to gap 2, but
   needs no checksum. Periods are only made to add up if the borders enclose every sample, which
   isn't so of a report started from last month's. Store borders 09:00 and 10:00, with 4 at 08:30 and
   at 10:00. Each of these changes to the period is read:
   - `covered_us` from 3600000000 to 1600000000. It averages 9, and has uncovered time though
     there's no limit on silence.
   - Both areas from 28800000000 to 98800000000. It has 13.7 level-hours above the baseline, though
     the whole summary has 6.
7. **Should a running total be cheap?** `totals_between` takes time for each period that it spans,
   which the README doesn't say. Extending hourly for five years took 0.2 s if it read the last day's
   totals each hour, and 43 s if it read those since the first border. That's only 1 ms a call on
   average, so it would be felt in a replay of history, and not by a live gauge.

One more is unlikely to hurt anyone. Times are stored as JSON numbers, which JavaScript rounds after
the year 2255. Passed through Node, a border at the last microsecond of 9999 moved by 1 µs, and a
report whose `max_silence` was the largest Duration was refused.
