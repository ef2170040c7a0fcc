# Notes

## Open questions about the spec
None.

## Rules that must always hold
1. Every spirit that could have reached the bottle is followed, and no other.
2. The stated age never exceeds that of the youngest spirit in the bottle, however small its share.
   Unless there's a gap, a refused age shows the age of that spirit.
3. Time in a container that doesn't qualify adds no days of age. Spirit that spends every night in casks
   comes of age on its anniversary, and no spirit does sooner.
4. A claim about origin or wood is accepted only if it's true of every spirit in the bottle.
5. All of a single cask's spirit first went into it on one day.
6. No claim is judged by a definition that names an unlisted cask type.
7. A gap in the records never supports a claim. A bottling with one never passes, and its report lists
   every gap that reaches the bottle, and no other.
8. The gains that pass in a filling never add up to more than its tolerance of the litres recorded
   going in. Every filling that reached the bottle and had a gain shows in the report, as a GAP or a GAIN.
9. A regauge above 0 leaves every spirit in its container, at the same age.
10. A refusal names the casks responsible, and what it offers without them is true of what's left.
11. An "Old enough on" date is always later than the bottling's.

## Other rules
These are the ones that neither SPEC.md nor README.md gives.

### Reading the records
- Names are compared exactly. Tabs, line breaks and Unicode's other spaces count as blank.
- An unlisted type in a definition, or a blank distillery, is a mistake even if nothing uses it. The
  message for the first names the definition and the type.
- A type may be listed with no container of it, and a definition's distilleries, regions and countries
  needn't be listed.
- A tolerance may be written in quotes, as litres may. `null` is a mistake.
- A filling whose gains add up to more litres than can be counted, about 92 million billion, is a mistake.

### The books
- A container that the books show as exactly drained, as after a draw whose gain passes, only counts as
  emptied when something new goes in. Until then, a further draw or a regauge above 0 finds the same
  spirit, and is another gain.
- A regauge of 0 in an unused or emptied container does nothing.
- A blend raises the allowance once, by the tolerance of all its draws together. A gain that passes
  doesn't raise its own filling's, and a loss doesn't lower it.
- The gap from a gain that doesn't fit, or from spirit that's found in an unused or emptied container,
  stays until a draw `empties` the container or a regauge finds 0.

### Age and wood
- Spirit whose only night in a cask was next to 29 February has half a day of age, which rounds down,
  so it "never aged". That night is still a day of a first wood or a finish.
- Time in a tank doesn't break a finish, and a tank's material plays no part in a claim about wood.

### Which cask is named
- A fault of age or origin is laid to the spirit's first cask, or to its tank if it had no cask. A fault
  in a finish or in `one_last_cask` is laid to its last cask, dated from the last top-up before the draw,
  even if the spirit at fault went in earlier.
- Each filling of a cask is named once for each claim, and not always for its earliest fault. Gaps are
  looked for first, and then each condition in the spirit that's left. An earlier fault takes the place
  of one that's been found only if some of its spirit reached the bottle without going through what's
  named already. So a later gap can be shown in place of the earliest fault, and so can a later fault
  against another condition.
- A named filling is left out from the date that's shown until it was next emptied. The containers that
  its spirit went into don't include what's left out.
- A cask that's too young is named from its first such spirit. The age that it shows doesn't count
  spirit that's already left out for a gap or another condition.
- The fill that's given for blamed spirit is the first of any that's laid to the filling and wasn't left
  out already, even if it went in after the date that's named. Ages are compared in whole days, as shown,
  and an origin includes the kind of spirit. Spirit that "never aged" is blamed for its age.
- The cask or distillery that's kept, where only one is allowed, is chosen by the books, from the spirit
  that the claim's other conditions leave. The others are named. Spirit counts for its last cask. For
  `one_cask`, a cask that took new make is kept before any that didn't.
- A single cask is named as topped up from the first later day's new make, even if that came through a
  tank. If some of the bottling had been drawn by then, and wasn't poured back, it's named as refilled.
  A top-up from another cask is laid to that cask.

### A report's lines
- A fill with no origin is listed with its own date, and any other gap with the day that its filling
  began.
- A gain that doesn't fit is listed with its day, unless its filling began from nothing. It reads "more
  was found than the books showed" if the filling had been regauged by then, and otherwise "more was
  drawn than was put in".
- Gaps are in order of date, then of container and then of wording, comparing bytes. Containers whose
  names differ only in control characters each keep their line, though they look alike.
- A fill with no origin doesn't stop a gain from passing, so a filling can have both a GAP and a GAIN.
- Two fillings of a container on one day look alike in a refusal or a GAIN line, but each keeps its line.
  Only the library's `Culprit` and `Gain` tell them apart.
