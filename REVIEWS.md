# Reviews

## 2027-01-07, at 091d01c
**No bug found.**

### What was tried
- The 22 given cases, which all match, and about 25 histories built by hand at the edges of the rules.
- About 100 odd files: repeated and misspelled fields, two conditions in one object, odd numbers and
  dates, control characters, a byte-order mark, other encodings and a file cut short. Each was read
  rightly or refused with exit code 2. So were a link, a pipe and the report piped back in.
- About 11,000 random histories with regauges, gains, gaps and leap days. None panicked, and shuffling
  the days in the file changed no report. In the 4,800 that ended with an "Old enough on" line, the
  age was accepted on that day and refused the day before.
- Size. A million casks (191 MB) take 2.3 s. Chains, top-ups and bottlings by the 100,000 take under
  1 s each, and 100,000 casks with 100 definitions take 3 s.
- The library from another project, with a label changed and a bottling repeated.

### For the owner to decide
Each of these was seen, keeps to README.md and NOTES.md, and could still hurt. The worst is first.

1. **A refusal can make spirit look years older than it is.** Fill B1 with 100 litres on 2010-01-01, top
   it up with 1 litre of new make on 2019-12-01, and bottle it as 12 years old on 2020-01-01. The refusal
   reads "B1 (since 2010-01-01) gives spirit aged only 10 years and 0 days", since a filling is named
   just once. Nothing mentions the top-up, which is 31 days old. "Old enough on 2031-12-01" is right, but
   looks ten years out. Bottled through a tank there's no date, and the clerk would work out a wait of
   two years. Should the line give the youngest spirit's age?
2. **A drained vat keeps its allowance for ever.** With a tolerance of 2, fill an oak vat with 50,000
   litres in 2000, and draw all 50,000 in 2003 without `empties`. Another 1,000 litres, bottled from it in
   2025, pass as 25 years old and single cask, with a GAIN line and exit code 0.
3. **A mistaken `empties` hides spirit with no warning.** Put 100 litres of Irish new make in a tank, and
   draw 1 litre with `empties`. Speyside spirit that then goes through the tank passes as 20 years old
   and Speyside. Nothing in the report shows that 99 litres were written off.
4. **Evaporation that nobody gauged can hide a top-up.** A cask that's filled with 100 litres in 2000
   and gives all 100 in 2020 passes as 20 years old, with no GAIN line.
5. **A mistyped year passes.** Spirit that's filled in 2020 and bottled in "2072" is accepted as 50 years
   old. A fill in "0020" is believed too.
6. **There's no "Old enough on" line for young spirit that's drawn from a tank,** though the ticket has
   no such exception. This is the open question in NOTES.md. Any bottling that's vatted in steel first
   gets no date.
7. **29 February can refuse a true claim.** Spirit that's filled on 2012-02-29 isn't 12 on 2024-02-29. A
   finish from 2023-09-03 to 2024-03-01, which is 180 days, counts as 179. A cask that's filled on
   2010-05-01, and topped up with older spirit on two leap days, isn't 12 until 2022-05-03.
8. **"Without them" can say that nothing is left, where a cask would do.** B1 has 100 litres of Islay
   and then 200 of Speyside, and B2 has 50 of the same Islay. `one_distillery` keeps the Speyside and
   names both, though B2 alone would pass.
9. **A vat that's never emptied is slow.** Checking 2,000 bottlings from one took 20 s.

## 2027-01-07, at 6a8a9bd
**No bug found.** This second review looked where the first didn't.

### What was tried
- Whole reports, against a throwaway model that follows every drop with exact fractions. In about 24,000
  random histories with 47,000 bottlings, every verdict, named cask, reason, kept cask or distillery,
  offer, date, GAP line, GAIN line and exit code matched. Where several reasons were true, any would do.
- About 9,000 altered files, in which each value and field of the demo was replaced, removed or repeated
  in turn. None panicked, and nothing malformed was taken. Nor did JSON that's nested a million deep
  panic. The line numbers in ten errors were right where given, with Windows line endings.
- About 25 more histories by hand, with ties, repeated entries and the years 0 and 9999. Names and paths
  with dashes, odd bytes or line separators, and a full disk.
- Other shapes at 100,000 each: refills between draws, fillings of one cask, distilleries, a chain of
  tanks, and a late gap in a long filling. Each took under 2 s. Twenty years of daily fills through one
  receiver, with 5,000 bottlings, took 0.2 s, or 8 s if the receiver was never emptied.
- The library from another project: 300 records written as JSON and read back, and reviews from tasks.

### For the owner to decide
These are new, and the nine above still stand. Each was seen, and keeps to README.md and NOTES.md. The
worst is first.

10. **A cask that was refilled without `empties` passes as a single cask.** Fill B1 with 100 litres of
    Speyside in 2000, bottle 99 in 2012, and refill it the next day with 100 of Irish new make. In 2025
    `one_cask` accepts the mixture, since it counts as a top-up. Should it ask for just one fill?
11. **`one_last_cask` needs no time in that cask.** Blend casks from two distilleries into a butt, and
    bottle it on the same day. It's accepted.
12. **A top-up on the day of a bottling is missed if it's listed after it.** A 20-year cask with 50 litres
    of new make added that day passes as 20 years old, with no warning. With the two lines swapped, it's
    refused. A file that's sorted by anything but the time of day could have either order.
13. **Gains compound, since each move earns a new allowance.** With a tolerance of 2, pass 100 litres
    between two tanks, and draw 2% more each time. Five moves make 110.40 litres, and 36 make 203.74, all
    in one day. They pass as 20 years old and single cask, with exit code 0. Each gain has its GAIN line,
    but nothing adds them up.
14. **A fill that's entered twice is believed.** Two identical lines for 100 litres let 190 be bottled
    from the barrel as 20 years old and single cask, with no GAP or GAIN. The spare litres could hide a
    top-up of any age.
15. **A refusal can leave out the tank where the fault began.** Leave 0.01 litres of Irish new make on
    the books of T1, and pass 20-year Speyside through it into S1. The refusals say that S1 "gives malt
    spirit from" Ireland and "spirit aged only 1 year and 0 days", as it's that spirit's first cask. T1
    and the amount appear nowhere, so the clerk has no lead to what may be just a missing `empties`.
16. **A placeholder for a distillery isn't a gap.** List "unknown" with a blank region and country, and
    two casks of it pass `one_distillery`, with exit code 0. Should a blank be refused?
17. **One day counts as a first wood, and no days can spoil a finish.** A day in bourbon and then 20
    years in sherry is "sherry finished". A true five-year finish is refused if the spirit goes through
    a bourbon cask on the day of bottling.
