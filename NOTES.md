# Notes

## Open questions about the spec
None.

## Rules that must always hold
1. The stated age never exceeds that of the youngest spirit in the bottle, however small its share.
2. Time in a container that doesn't qualify adds no days of age.
3. A gap in the records never supports a claim.
4. A claim about origin or wood is accepted only if it's true of every spirit in the bottle.
5. Every spirit that could have reached the bottle is followed, and no other.
6. A refusal names the casks responsible, and what it offers without them is true of what's left.
7. No claim is judged by a definition that names an unlisted cask type.
8. A bottling's report lists every gap that reaches the bottle, and no other.
9. A bottling with a gap never passes.
10. The gains that pass in a filling never add up to more than its tolerance of the litres recorded
    going in.
11. Every filling that reached the bottle and had a gain shows in the report, as a GAP or a GAIN.
12. A regauge above 0 leaves every spirit in its container, at the same age.
13. An "Old enough on" date is always later than the bottling's.
14. That line changes no verdict, named cask, offer or exit code.
15. All of a single cask's spirit first went into it on one day.
16. Spirit that spends every night in casks comes of age on its anniversary, and no spirit does sooner.
17. Unless there's a gap, a refused age shows the age of the bottle's youngest spirit.

## Other rules
- The clerk says which types qualify for aging. A container keeps its type, so one that changes is
  listed again under a new name.
- A gap refuses every claim. A gain that's 0.01 litres more than its filling's allowance is a gap.
- A tolerance may be written in quotes, as litres may. `null` is a mistake.
- A blend raises the allowance once, by the tolerance of all its draws together. A gain that passes
  doesn't raise its own filling's, and neither a draw nor a loss lowers it. A new filling starts at 0.
- A draw whose gain passes leaves the container exactly drained, and not emptied. Until something new
  goes in, a further draw or a regauge above 0 finds the same spirit, and is another gain.
- A loss isn't a gap, however large. A draw that `empties` a container writes off the rest, and so does
  a regauge of 0. A regauge of 0 in an unused or emptied container does nothing.
- Checking thousands of bottlings from a vat that's never emptied may be slow.
- Spirit whose only night in a cask was next to 29 February has half a day of age, which rounds down,
  so it "never aged". That night is still a day of a first wood or a finish.
- A refused `age` ends with the first day on which all the spirit in the bottle would be old enough, if
  it waited in the containers that the bottling draws from. Young spirit in a tank gets no date. A
  tank doesn't stop that line if all the spirit that's drawn from it is old enough already.
- Movements happen in order of date, and those on one day in the order that they're listed.
- A future date is believed, so that no answer depends on the day of the run. Such a bottling is aged
  to its date, and takes its spirit from the books like any other, so two alternative plans can't draw
  the same litres.
- A container counts as emptied when the books show exactly nothing left and something new goes in.
- A gain that doesn't fit puts a gap in the container's whole filling, including what was drawn earlier,
  and it stays until a draw `empties` the container or a regauge finds 0. So does a draw or a regauge
  from nothing, which is one that finds spirit in an unused or emptied container.
- A report lists its gaps after the verdicts, whatever the label says, and the library's review has
  the same list. A fill with no origin is listed with its own date. A missing type, a gain that doesn't
  fit and a start from nothing are each listed once for a filling, with the day that it began. Only the
  first gain that doesn't fit is listed, with its day, and none for a filling that began from nothing.
  It reads "more was found than the books showed" if the filling had been regauged by then, and
  otherwise "more was drawn than was put in".
- Gaps are in order of date, then of container and then of wording, comparing bytes, with no repeats.
  Containers whose names differ only in control characters each keep their line, though they look alike.
- A fill with no origin doesn't stop a gain from passing, so a filling can have both a GAP and a GAIN.
  Two fillings of a container on one day each keep their GAIN line, even if they look alike.
- A filling whose gains add up to more litres than can be counted, about 92 million billion, is a mistake.
- A bottling with no claims passes if it has no gap, since that's how the clerk asks what she could claim.
- Time in a tank doesn't break a finish, and a tank's material plays no part in a claim about wood.
- A single cask is named as topped up from the first later day's new make, even if that came through a
  tank. If some of the bottling had been drawn by then, and wasn't poured back, it's named as refilled.
  A top-up from another cask is laid to that cask.
- An unlisted container, type, distillery or claim, an unknown field, a repeated name and a draw from
  a container into itself are mistakes, and stop the whole check. Names are compared exactly.
- So is an unlisted type in `finished_in` or `matured_in`, even if no label uses that definition. The
  message names the definition and the type. A type may be listed with no container of it, and a
  definition's distilleries, regions and countries needn't be listed.
- So is a listed distillery whose name or country is blank, even if it's unused. Tabs, line breaks and
  Unicode's other spaces count as blank.
- Blame stays where the fault began, even if that spirit has since been mixed.
- A fault of age or origin is laid to the spirit's first cask, or to its tank if it had no cask. A fault
  in a finish or in `one_last_cask` is laid to its last cask, dated from the last top-up before the draw,
  even if the spirit at fault went in earlier.
- A cask that's too young is named from its first such spirit, but shows the age of the youngest whose
  first cask was that filling. Spirit that's already left out for a gap or another condition doesn't count.
- The fill that's given for blamed spirit is the first of any that's laid to the filling and wasn't left
  out already, even if it went in after the date that's named. Ages are compared in whole days, as shown,
  and an origin includes the kind of spirit. Spirit that "never aged" is blamed for its age.
- Where only one cask or distillery is allowed, one is kept and the others are named. It's the one that
  gave the most, by the books, of the spirit that the claim's other conditions leave, even if keeping it
  leaves nothing. Spirit counts for its last cask. For `one_cask`, a cask that took new make is kept
  before any that didn't.
- Each filling of a cask is named once for each claim, and not always for its earliest fault. Gaps are
  looked for first, and then each condition in the spirit that's left. An earlier fault takes the place
  of one that's been found only if some of its spirit reached the bottle without going through what's
  named already. So a later gap can be shown in place of the earliest fault, and so can a later fault
  against another condition.
- A named filling is left out from the date that's shown until it was next emptied. The containers that
  its spirit went into don't include what's left out. Two fillings of a container on one day look alike
  in the report, and only the library's `Culprit` and `Gain` tell them apart.
