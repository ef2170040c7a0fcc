# Notes

## Open questions about the spec
- **Should a gap refuse only the claims that it touches?** Here it refuses every claim, since
  nobody can say what went in while the records were silent.
- **Is there a tolerance for gauging?** Here there's none: a draw of 0.01 litres more than was put
  in is a gap.
- **Which containers qualify for aging?** The clerk says so for each container type. The program
  doesn't know the law on oak, size or place.
- **Which cask is responsible once spirit has been mixed?** Here it's the cask where the fault
  began, even if its spirit can no longer be taken back out. The report says where that spirit went.
- **Can a container change its type,** as when a first-fill cask becomes a refill? Here it can't, so
  the clerk lists it again under a new name.
- **Is a large loss a gap?** Here it isn't: a draw of 1 litre that `empties` a vat of 100 writes off
  the other 99, and they play no part in what goes in next. A limit on losses would catch that.
- **Should a bottling in the far future be refused?** Here it's aged to its date, so 2072 typed for
  2027 adds 45 years. The library doesn't know today's date.
- **Should the cask that's kept be the one that would leave the most?** Here it's the one that gave the
  most. If all of its spirit came through a cask that's named, the report says that none is left,
  though another choice would have left some.
- **Will thousands of bottlings from a vat that's never emptied be checked at once?** Here each is
  traced through the vat's whole past, so that's slow (README.md has the times). Sharing the work
  between bottlings would mean reworking the trail and its proofs.

## Rules that must always hold
1. The stated age never exceeds that of the youngest spirit in the bottle, however small its share.
2. Time in a container that doesn't qualify adds no days of age.
3. A gap in the records never supports a claim.
4. A claim about origin or wood is accepted only if it's true of every spirit in the bottle.
5. Every spirit that could have reached the bottle is followed, and no other.
6. A refusal names the casks responsible, and what it offers without them is true of what's left.
7. No claim is judged by a definition that names an unlisted cask type.
8. A bottling's report lists every gap that reaches the bottle, and no other.
9. A bottling with a gap never passes.

## Other rules
- A year is 365 days of age, and 29 February isn't one. Spirit that's filled, moved or topped up on
  that day comes of age a day late.
- Movements happen in order of date, and those on one day in the order that they're listed.
- A bottling may be dated in the future. It's aged to that date, and takes its spirit from the books
  like any other, so two alternative plans can't draw the same litres.
- A container counts as emptied when the books show exactly nothing left and something new goes in.
- An overdraw puts a gap in the container's whole filling, including what was drawn earlier, and it
  stays until a draw `empties` the container.
- A report lists its gaps after the verdicts, whatever the label says, and the library's review has
  the same list. A fill with no origin is listed with its own date. A missing type, an overdraw and a
  draw from nothing are each listed once for a filling, with the day that it began. An overdraw gives
  the first day that it was overdrawn, and isn't listed for a filling that began with a draw from nothing.
- Gaps are in order of date, then of container and then of wording, comparing bytes, with no repeats.
- A bottling with no claims passes if it has no gap, since that's how the clerk asks what she could claim.
- Time in a tank doesn't break a finish, and a tank's material plays no part in a claim about wood.
- A cask that was topped up can still be a single cask, if all the draws came afterward.
- An unlisted container, type, distillery or claim, an unknown field, a repeated name and a draw from
  a container into itself are mistakes, and stop the whole check. Names are compared exactly.
- So is an unlisted type in `finished_in` or `matured_in`, even if no label uses that definition. The
  message names the definition and the type. A type may be listed with no container of it, and a
  definition's distilleries, regions and countries needn't be listed.
- A fault of age or origin is laid to the spirit's first cask, or to its tank if it had no cask. A fault
  in a finish or in `one_last_cask` is laid to its last cask, dated from the last top-up before the draw,
  even if the spirit at fault went in earlier.
- Where only one cask or distillery is allowed, one is kept and the others are named. It's the one that
  gave the most, by the books, of the spirit that the claim's other conditions leave. Spirit counts for
  its last cask. For `one_cask`, a cask that took new make is kept before any that didn't.
- Each filling of a cask is named once for each claim, and not always for its earliest fault. Gaps are
  looked for first, and then each condition in the spirit that's left. An earlier fault takes the place
  of one that's been found only if some of its spirit reached the bottle without going through what's
  named already. So a later gap can be shown in place of the earliest fault, and so can a later fault
  against another condition.
- A named filling is left out from the date that's shown until it was next emptied. The containers that
  its spirit went into don't include what's left out. Two fillings of a container on one day look alike
  in the report, and only the library's `Culprit` tells them apart.
