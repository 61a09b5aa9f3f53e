# Notes

## Open questions about the spec
- **Must "adjacent" summaries touch?** Taken as no. A summary spans its first sample to its last, and
  a join treats the stretch between two summaries as one pass would: covered if it's within the
  allowed silence, and uncovered if not. So a summary that belongs between two that were already
  joined is refused as an overlap. There's no allowed silence by default, so joining Monday to
  Wednesday then counts Tuesday as covered. The alternative is to make callers choose a limit.
- **Do spans that share only an instant overlap?** Taken as no, since no time is counted twice.
  If both lie wholly in that instant, nothing says which came first. The receiver's samples are
  taken to, so the wrong receiver leaves the wrong level held. The alternative is to refuse, and
  then not every cut of a series could be joined.
- **Is any part of a long gap covered?** Taken as no: not even its first stretch, up to the allowed
  silence. A gap of exactly the allowed silence is covered.
- **Does time below the baseline take away from the area above it?** Taken as no. It adds nothing.
- **Must a stored summary notice damage?** Taken as no: that's left to whatever stores it. A changed
  digit that leaves a possible summary is read. The alternative is a checksum in the stored form.
- **Must the area at a sloping crossing be exact?** Taken as no: it's rounded as README.md says. The
  alternative is exact fractions, which would make a summary grow with its crossings.

## Rules that must always hold
1. A level counts by how long it lasted, and not by how often it was reported.
2. Joining the summaries of neighboring spans gives exactly what one pass would have given.
3. A gap longer than the allowed silence adds no covered time and no area.
4. No time is counted twice: summaries that overlap are refused, and so is a sample from the past.
5. The area above the baseline counts only what's above it, and a dip never takes any away.
6. A sample that's refused changes nothing.
7. An average is never outside the levels that were recorded, taking each as its nearest F64.
8. Every summary that's stored can be read back as it was.
9. No call panics.

## Other rules that a user would notice
- Several samples may share an instant. The level arrives at the first and goes on from the last.
- Either summary may be the receiver of a join.
- An empty summary joins with any that has the same settings, and changes nothing.
- `totals_until` holds the last level flat even if the shape is sloping, and isn't itself a sample.
- A negative level makes negative area.
- A stored summary is refused unless some series has its span and covered time, under its allowed
  silence. It's also refused if a level or an area is beyond what finite levels give, or if the area
  above the baseline is negative, or is less or more than the baseline and the whole area allow.
- Where two refusals apply, `NotFinite` comes before `OutOfOrder`, and `:different_settings` before
  `:overlap`.
