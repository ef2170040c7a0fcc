# Whisky label claims

This program checks what a whisky label says against the warehouse's records. It's for the excise clerk
at a distillery, who has to be sure before bottling that a label such as "12 years old, single cask" is
true. She supplies the fills, transfers and blends, the types of cask, and a definition of each claim.

The program traces a bottling back to every spirit that went into it, however small its share. It
accepts or refuses each claim on the label, names the casks responsible for a refusal, and shows what
could be claimed without them. It's a Stet library, with a small command that drives it.

## Checking a bottling
Run `stet build`, which writes the command to tmp/main. Then give it a file of records and the name of a
bottling. This example uses the records in [demo/warehouse.json](demo/warehouse.json).

    $ tmp/main demo/warehouse.json "Batch 7"
    Batch 7, bottled 2027-01-11
      REFUSED: 12 years old
        B103 (since 2017-09-20) gives spirit aged only 9 years and 43 days
        Spirit from it went into VAT1
        Without it: 13 years old; single malt Scotch; Speyside; sherry finished
      accepted: single malt Scotch
      REFUSED: sherry finished
        B103 (since 2017-09-20) is the wrong type of cask: bourbon barrel
        Spirit from it went into VAT1
        Without it: 13 years old; single malt Scotch; Speyside; sherry finished
      The records support: 9 years old; single malt Scotch; Speyside

Here, 2.5 litres from barrel B103 went into the vat, and they cost the batch both its age and its finish.

You can name several bottlings, and if you name none, the command checks them all. To ask what could be
claimed, give a bottling no label.

| Exit code | What it means |
|-|-|
| 0 | Every bottling passed, since none has a refused claim or a gap in its records. |
| 1 | A bottling has a refused claim or a gap. |
| 2 | The check couldn't be made, for example because the records have a mistake. |
| 3 | Some of the output was lost. |
| 141 | The output went to a pipe whose reader had gone. |

To use the library in another Stet project, run `stet add DIR scope/labels` there, and import
`scope/labels`. [labels.stet](labels.stet) lists what it offers. Start with `Books`, as
[demo/ages.stet](demo/ages.stet) does.

## Words used here
- A **cask** is any container whose type qualifies for aging, and a **tank** is any other.
- A **fill** puts **new make**, which is spirit that hasn't aged yet, into a container.
- A **filling** is what a container holds from when it's filled until it's next emptied. Anything that
  goes in during that time is a **top-up**, and is part of the same filling.
- A **draw** takes some of all the spirit that's in a container.
- **The books** are the litres that the records so far leave in each container. They know nothing of
  evaporation until a **regauge** measures what's really there.
- A **gain** is the amount by which a draw or a regauge exceeds the books.
- A **gap** is a place where the records don't account for some spirit.

## Writing the records
The records are one JSON file, with these fields.

| Field | What it holds |
|-|-|
| `container_types` | It says whether each type `qualifies` for aging, and gives any `tolerance`. |
| `containers` | It gives each container's type, or `null` if that isn't known. |
| `distilleries` | It gives each one's `region` and `country`. |
| `definitions` | It gives a list of conditions for each claim's wording. |
| `movements` | It lists what happened to the spirit. |

### Movements
Each movement has a `type` and a `date`. They happen in order of date, and those on one day happen in
the order that they're listed.

| Type | Its other fields |
|-|-|
| `fill` | `into`, `litres`, `distillery`, and `spirit`, which is `malt` or `grain` |
| `transfer` | `from`, `into`, `litres`, `empties` |
| `blend` | `draws`, `into` |
| `bottling` | `name`, `draws`, and a `label` with an `age` and a list of `claims`, both optional |
| `regauge` | `container`, and the `litres` that it was found to hold |

A draw has `from`, `litres` and `empties`. Litres are of pure alcohol, to two places, so water needs no
record. Set `"empties": true` on the draw that empties a container. Otherwise whatever the books show
as left, which includes what evaporated, counts as part of the next spirit to go in.

A regauge sets the books to its litres. It moves no spirit, so it doesn't interrupt an age, a finish or
a single cask. One of 0 empties the container, and any other keeps all the spirit that was there.

### Claims
A label's `age` needs no definition. Any other claim is accepted if all of its conditions are met.

| Condition | What has to be true of every spirit in the bottle |
|-|-|
| `{"aged": 3}` | It spent at least that many years in casks. |
| `{"origin": {"region": ["Islay"]}}` | It's from one of these. `distillery` and `country` work the same way. |
| `{"origin": {"spirit": "malt"}}` | It's that kind of spirit. |
| `"one_distillery"` | It's from the same distillery. |
| `{"matured_in": ["sherry butt"]}` | It has aged, and only in these types of cask. |
| `{"finished_in": {"types": ["sherry butt"], "days": 180}}` | It aged in another type, and then ended with at least that long in these. |
| `"one_last_cask"` | It has aged, and left the same last cask, with no refill between the draws. |
| `"one_cask"` | It meets `one_last_cask`, and was never in another cask, or another filling of that one. It all first went into that cask on one day, though it may have been drawn and poured back since. |

Only time in casks adds age, and a year is 365 days of it. The night before 29 February and the night
after it each count as half a day, and all of a spirit's time in casks is added up before it's rounded
down. So spirit that's filled on 29 February comes of age on that date, or on 1 March in a year without
one. A finish's `days` are calendar days, including 29 February.

### Gains and gaps
Gauges disagree a little, so a container type can have a `tolerance`. That's a percentage from 0 to 2,
such as `0.5`, and it's 0 if it's left out.

Each filling has an allowance for gains, which starts at 0. Whatever goes in raises it by the tolerance
of those litres, but not above the tolerance of what the books then show. Both are rounded down to 0.01.
A gain that fits comes off the allowance and passes. A loss gives no allowance back.

A gap refuses every claim of a bottling that has any of the spirit, and such a bottling doesn't pass
even with no claims. There's a gap wherever:
- a container has no type
- a fill has no `distillery` or no `spirit`
- a draw or a regauge finds spirit in a container that's unused or was emptied
- a gain is more than the allowance. This gap is in the whole filling, including what was drawn earlier.

### Mistakes
A mistake stops the whole check, with a message that says where it is. The records have a mistake if:
- a movement names a container, distillery or claim that isn't listed
- a container, `matured_in` or `finished_in` names a type that isn't in `container_types`
- a listed distillery has a blank name or country
- they have an unknown field, a repeated name, or a draw from a container into itself.

## Reading a report
A report begins with the bottling's name and date. The rest comes in the order below, and the library's
`Review` holds the same things.

**Each claim gets a verdict,** which is `accepted` or `REFUSED`. The label's age comes first. Under a
refusal come these lines:

1. Each cask that's responsible is named with its reason, and with the date from which its filling is at
   fault. A tank can be named too. A cask that's named for its age shows the youngest spirit whose first
   cask it was. These are the library's `Refusal.culprits`.

       S1 (since 2020-01-01) gives malt spirit from Cork, Munster, Ireland

2. Under a line that blames spirit for its age, origin or distillery, the report gives the fill that the
   spirit came from, or the first if several fit. It's left out if its container and date are those
   just named. This is `Culprit.fill`.

       That spirit came from the fill into V on 2019-01-01

3. If the named casks' spirit passed through other containers on its way to the bottle, they're listed.
   This is `Refusal.went_into`.

       Spirit from it went into VAT1

4. The report then offers all that could be claimed without the named casks, or says that no spirit is
   left. This is `Refusal.without_them`.

       Without it: 13 years old; single malt Scotch; Speyside; sherry finished

5. A refusal of the label's `age` ends with the first day on which the whole bottle, with the named casks
   left in, would be that old. This is `Refusal.old_enough_on`.

       Old enough on 2022-05-01

   The date supposes that the spirit waits in the containers that the bottling draws from. Movements
   after the bottling play no part in the count, so a later top-up can spoil the date, even one that's in
   the records already. Check the bottling again with its new date.

   There's no such line if the bottling has a gap, or if the date would be after 9999-12-31. Nor is there
   one if any spirit that's too young is drawn from a tank, as in Batch 7 above, since it gets no older
   there. A tank whose spirit is all old enough doesn't stop the line. A defined claim never gets it,
   even if it's refused for `aged` or for a short finish.

**Each gap that reached the bottle is listed** after the verdicts, whatever the label says. These are
`Review.gaps`.

    GAP: A (since 2019-01-01): a fill's distillery or spirit isn't recorded

**The gains that passed come next.** There's a line for each filling that gave the bottle any spirit and
had gains, all of which passed, with their total. They change no verdict or exit code. These are
`Review.gains`.

    GAIN: V (since 2023-01-01): 0.10 litres, within tolerance

**The last line offers all that could be claimed for the whole bottle,** whether or not it's on the
label. This is `Review.supported`.

    The records support: 9 years old; single malt Scotch; Speyside

[NOTES.md](NOTES.md) has the finer points, such as which of a cask's faults is shown.

## Limits
- An unrecorded addition can still hide within the allowance, or within a loss that nobody gauged.
- A draw doesn't lower the allowance, so a vat that's nearly drained keeps what it had when it was full.
- A loss isn't a gap, however large. A draw of 1 litre that `empties` a vat of 100 writes off the rest.
- You say which types qualify, since the program doesn't know the law on oak, size or place. A container
  keeps its type, so list a first-fill cask under a new name when it becomes a refill.
- One day's movements happen in the order listed, so a top-up that's listed after a bottling of the same
  day isn't in the bottle.
- A fill that's entered twice is believed. So is a placeholder that isn't blank, such as a distillery
  named "TBC" in a country named "TBC".
- Each move earns a new allowance, so gains can compound. Each filling has its GAIN line, but nothing
  adds them up.
- `one_last_cask` needs no time in that cask, and a day counts as a first wood.
- A future date is believed, so that no answer depends on the day of the run, and 2072 typed for 2027
  adds 45 years. A planned bottling takes its spirit from the books like any other, so two alternative
  plans can't draw the same litres.
- A refusal names the cask where the fault began, even if its spirit can't be taken back out.
- Where only one cask or distillery is allowed, the one that gave the most is kept. That can leave no
  spirit, where another choice would have left some.
- Each bottling is traced by itself, so checking all that came from a vat that's never emptied takes
  time that grows with the square of their number. Measured by hand with 20 casks in each, 500 take
  1 to 2 s and 2,000 take 30 to 45 s. Naming just one of those takes 0.2 s.
- The fills at fault are searched for once for each origin that a refusal shows. Measured by hand, a
  bottling of 100,000 casks that were all filled through one tank that's never emptied takes 2 s with
  10 such origins, 7 s with 100, and over 40 s with 1,000.

## What's proved
These hold for any records that `Books.new` takes, and every review that `Books.review` returns.

**Tracing**
- Every spirit that the records put in the bottle is followed, however small its share, and no other.
  Each has the origin, containers, dates and gaps that the records give it.
- Spirit stays in its container through top-ups, regauges and draws. It's gone only once a draw
  `empties` the container or takes all that the books show, or a regauge finds 0.
- A regauge above 0 leaves every spirit in its container, at the same age, even if the books showed
  nothing left.

**Verdicts**
- Each claim on the label gets a verdict. It's accepted if no spirit in the bottle has a gap, and all of
  it is as old as the label's `age` or meets every condition in the claim's definition. Otherwise it's
  refused.
- So an accepted age never exceeds that of the youngest spirit, and only days in casks count toward it.
  If any of the spirit was filled less than 12 years before the bottling, "12 years old" is refused,
  and likewise for any age.
- If there's no gap and all the spirit spent every night in casks, an age is accepted from the
  anniversary of the last fill on, however the spirit was moved.
- A night in a cask is a day of age, or half a day if it's next to 29 February. Every night in the
  right wood is a whole day of a finish.
- All of an accepted single cask's spirit first went into that filling on one day.
- A review passes if it has no refused claim and no spirit in the bottle has a gap, and never otherwise.
- No definition names a cask type that isn't listed, and no distillery has a blank name or country.

**Gaps and gains**
- A review lists every gap that reaches the bottle, and no other. Each is listed once, with its
  container and date. Of a filling's gains that don't fit, only the first is listed.
- A review's gains are the fillings that gave the bottle any spirit and had gains, all of which passed.
  Each has its container, its first day and its total, and they're in the order that they began.
- Every filling that reached the bottle and had a gain is in the review, among its gains or its gaps.
- The gains that pass in a filling never add up to more than its tolerance of the litres recorded
  going in.

**Refusals and offers**
- A refusal names at least one place that the bottle's spirit has been in, and no filling twice. The
  spirit that avoids them all supports the refused claim, if any is left. That they're the casks or
  tanks to blame is only tested.
- When a label's `age` is refused and there's no gap, every age that's shown is that of some spirit in
  the bottle, and one of them is the youngest's.
- An offer, for the whole bottle or for what's left without the named casks, has the age of the
  youngest of that spirit, and every defined claim that it supports and no other. Nothing is offered if
  that spirit has a gap.
- When a label's `age` is refused, the refusal has the first day on which all the spirit would be old
  enough, if it waited where it was drawn from. The date is missing only if there's a gap, or if no day
  up to 9999-12-31 would do. No other refusal has a date.
- That date is always later than the bottling's. There's none if any spirit that's too young is drawn
  from a tank.

The proofs compare the code with three files that only claims use. [src/history.stet](src/history.stet)
says what the records mean, [src/drops.stet](src/drops.stet) what each condition asks, and
[src/promises.stet](src/promises.stet) what a review owes. Those files restate the rules, and could share
a mistake with the code. So [src/harm.stet](src/harm.stet) also proves ten things that such a mistake
could break. For example, no age is accepted before its anniversary, and no bottling with a gap passes.

## What's only tested
The proofs start once the JSON has been read, and stop before the report is worded. They don't show
that valid records are taken, or that a review never panics. Nor can they see what nobody recorded.

- **That a named cask is to blame** is tested against a slow model, which follows every drop through
  random histories. The proofs would still hold if a refusal named innocent casks, or just the bottling
  itself. The model checks which casks are named, the reason for each, the containers that their spirit
  went into, and which cask or distillery is kept where only one is allowed. It checks that each cask's
  age is that of the youngest spirit whose first cask it was, and which fill is given for blamed spirit.
  It checks all the verdicts and offers too.
- **The order of the gaps, and the report's GAP and GAIN lines,** are compared with that model too.
- **That a bottling is accepted once it's put off to its date,** and not on the day before, is tried on
  random histories that end with it. The dates are compared with the model's too.
- **Reading the file** and its labels, refusing mistakes, the report's wording and the exit codes have
  example tests.
- **That large records can be checked** is tried by a script. It runs 200,000 casks, a solera of 200,000
  movements, a bottling of 200,000 young casks, one of 100,000 that were filled through one tank, one
  with 200,000 top-ups, one with 200,000 gaps and one with 300,000 regauges behind it, which take a
  second or two each.

Run `stet prove` to check the proofs, and `stet test --scripts` to run the tests.
