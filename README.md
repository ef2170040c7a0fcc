# Whisky label claims

A library, and a small command, that trace a bottling back through casks, transfers and blends. They
accept or refuse each claim on its label, name the casks responsible for a refusal, and show what could
be claimed without them.

## Running it
`stet build` writes the command to tmp/main.

    $ tmp/main demo/warehouse.json "Batch 7"
    Batch 7, bottled 2027-01-11
      REFUSED: 12 years old
        B103 (since 2017-09-20) gives spirit aged only 9 years and 43 days
        Spirit from it went into VAT1
        Without it: 13 years old; single malt Scotch; Speyside; sherry finished
      accepted: single malt Scotch
      REFUSED: sherry finished
        B103 (since 2017-09-20) is the wrong type of cask: bourbon barrel
        Spirit from it went into VAT1
        Without it: 13 years old; single malt Scotch; Speyside; sherry finished
      The records support: 9 years old; single malt Scotch; Speyside

With no names, it checks every bottling. It exits with 0 if every claim is accepted, 1 if any is
refused, 2 if the check couldn't be made, and 3 if output was lost.

The library's entry point is `Books` in src/labels.stet, which [demo/ages.stet](demo/ages.stet) uses.

## The records
They're one JSON file, like [demo/warehouse.json](demo/warehouse.json).

| Field | What it holds |
|-|-|
| `container_types` | For each type, whether it `qualifies` for aging. One that does is a cask |
| `containers` | Each container's type, or `null` if that isn't known |
| `distilleries` | Each one's `region` and `country` |
| `definitions` | For each claim's wording, a list of conditions |
| `movements` | A list of the following, each with a `type` and a `date` |

| Movement | Its fields |
|-|-|
| `fill` | `into`, `litres`, `distillery`, and `spirit`, which is `malt` or `grain` |
| `transfer` | `from`, `into`, `litres`, `empties` |
| `blend` | `draws`, `into` |
| `bottling` | `name`, `draws`, and a `label` with an `age` and a list of `claims`, both optional |

A draw has `from`, `litres` and `empties`. Litres are of pure alcohol, to two places, so water needs no
record. Set `"empties": true` on the draw that empties a container. Otherwise whatever the books show
as left, which includes what evaporated, counts as part of the next spirit to go in.

| Condition | What has to be true of every spirit in the bottle |
|-|-|
| `{"aged": 3}` | It spent at least that many years in casks |
| `{"origin": {"region": ["Islay"]}}` | It's from one of these. `distillery` and `country` work the same way |
| `{"origin": {"spirit": "malt"}}` | It's that kind of spirit |
| `"one_distillery"` | It's from the same distillery |
| `{"matured_in": ["sherry butt"]}` | It has aged, and only in these types of cask |
| `{"finished_in": {"types": ["sherry butt"], "days": 180}}` | It aged in another type, and then ended with at least that long in these |
| `"one_last_cask"` | It has aged, and left the same last cask, with no refill between the draws |
| `"one_cask"` | The same, and it was never in another cask, or another filling of that one |

These are gaps, which refuse every claim of a bottling that has any of the spirit: a container with no
type, a fill with no `distillery` or `spirit`, and a draw of more than the records show going in.

## What's proved
The proofs are about a bottling's trail, which is the history that was traced for it. Building that
trail from the records, which includes finding the gaps, is only tested.

- An age that's accepted or offered never exceeds that of the youngest spirit on the trail, however
  small its share, and only days in casks count toward it. Unless there's a gap, every age up to that
  one is accepted.
- One unbroken stay in a cask never counts as a year of age before its anniversary.
- If the trail has a gap, no claim is accepted or offered for it.
- If a claim is accepted or offered, its `aged`, `origin`, `one_distillery` and `matured_in` conditions
  are true of every spirit on the trail, and `one_cask` means that the trail has just one filling of a
  cask.

## What's only tested
Tracing, `finished_in`, `one_last_cask`, the rule on refills, which casks are named, and what's left
without them are compared with a slow model that follows every drop through random histories. Reading
the file and its labels, and the report's wording, have example tests. A script runs 200,000 casks,
and a solera of 200,000 movements, which take about a second each.
