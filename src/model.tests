// Compares the library with a slow model that follows each drop by itself, and shares no code with
// it.
import random
import time { Date }
import ./conditions { Condition, FinishRule, OriginRule }
import ./faults { Reason }
import ./fixtures { blend, bottle, regauge, review_of, transfer, warehouse }
import ./labels { Books, Claim, Offer, Review, Verdict }
import ./records { Amount, Contents, Definitions, Draw, Fill, Label, Movement, Tolerance }
import ./refusal { BlamedFill, Culprit }
import ./report
import ./trail { Gap, Origin, Spirit }

table Container | label: Str | wood: Str {
  b1            | "B1"       | "bourbon"
  b2            | "B2"       | "bourbon"
  s1            | "S1"       | "sherry"
  s2            | "S2"       | "sherry"
  p1            | "P1"       | "port"
  t1            | "T1"       | "steel"
  t2            | "T2"       | "steel"
  x             | "X"        | "unknown"
}

table Site | label: Str | region: Str | country: Str {
  ardle    | "Ardle"    | "Speyside"  | "Scotland"
  brack    | "Brack"    | "Islay"     | "Scotland"
  corrib   | "Corrib"   | "Connacht"  | "Ireland"
}

// Steps count the draws, arrivals and regauges, as a Culprit's do. Amounts are in hundredths of a
// litre, but while a drop is held, its amount is its share of the container.
data Arrival { container: Container, filling: Int, on: Date, step: Int, gap: Gap? }
data Stay { arrival: Arrival, nights: Int = 0, half_days: Int = 0, left_at_step: Int = 0 }
data Drop { origin: Origin?, amount: F64 = 0.0, stays: List<Stay> = [] }
data Held { filling: Int, amount: Int = 0, allowance: Int = 0, drops: List<Drop> = [] }

data Model {
  definitions: Definitions,
  is_sloppy: Bool = false,             // whether gaps are common enough to pile up in one container
  is_gauged: Bool = false,             // whether there are regauges and tolerances
  tolerances: Map<Text, Int> = Map(),  // by wood, in hundredths of a percent
  today: Date = fixtures.date("2000-01-01"),
  step: Int = 0,
  held: Map<Container, Held> = Map(),
  overdrawn: Map<Int, Gap> = Map(),  // for each filling, its first gain that's a gap
  regauged: Set<Int> = Set(),        // fillings
  passed: Map<Int, Int> = Map(),     // for each filling, the total of its gains that fit
  arrivals: List<Arrival> = [],
  bottled: List<List<Drop>> = [],
  movements: List<Movement> = [],
}

fn Model.pour(edit self, container: Container, drops: [Drop], amount: Int, gap: Gap? = none) {
  edit held = @held.get_or_insert(container, Held { filling: @step })
  if held.amount == 0 {
    held = Held { filling: if @overdrawn.has(held.filling) { held.filling } else { @step } }
  }

  total = F64(max(held.amount + amount, 1))
  for edit drop in held.drops { drop.amount *= F64(held.amount) / total }
  held.amount += amount
  tolerance = @tolerances.get(container.wood) else 0
  for _ in 0..amount * tolerance / 10_000 {
    if (held.allowance + 1) * 10_000 <= held.amount * tolerance { held.allowance += 1 }
  }

  arrival = Arrival { container, filling: held.filling, on: @today, step: @step, gap }
  for drop in drops {
    held.drops.push_unique(Drop {
      ..drop,
      amount: drop.amount / total,
      stays: drop.stays + [Stay { arrival }],
    })
  }

  @arrivals.push(arrival)

  // Spirit that was never filled arrives in the same step that finds it.
  if gap != :no_fill and gap != :gauged_with_no_fill { @step += 1 }
}

// A draw or a regauge has found this much in a container.
fn Model.find(edit self, container: Container, amount: Int) {
  edit held = @held.get(container) else panic("something was found in it")
  gain = amount - held.amount
  if gain <= 0 { return }
  if gain <= held.allowance {
    held.allowance -= gain
    @passed.get_or_insert(held.filling, 0) += gain
    return
  }

  if @overdrawn.has(held.filling) { return }
  @overdrawn[held.filling] = if @regauged.has(held.filling) {
    :overgauged(@today)
  } else {
    :overdrawn(@today)
  }
}

fn Model.regauge(edit self, container: Container, amount: Int) {
  @movements.push(regauge("{@today}", container.label, Contents.units(amount)))
  if amount == 0 {
    _ = @held.swap_remove(container)
  } else {
    if not @held.has(container) {
      @pour(container, [Drop { origin: none }], 0, :gauged_with_no_fill)
    }

    @regauged.add(@held[container].filling)
    @find(container, amount)
    edit held = @held.get(container) else panic("it was just added")
    held.amount = amount
  }

  @step += 1
}

fn Model.draw(edit self, container: Container, amount: Int, empties: Bool) -> List<Drop> {
  if not @held.has(container) { @pour(container, [Drop { origin: none }], 0, :no_fill) }
  @find(container, amount)
  edit held = @held.get(container) else panic("it was just added")
  held.amount = max(held.amount - amount, 0)

  var drops = copy held.drops
  for edit drop in drops {
    drop.amount *= F64(amount)
    edit stay = drop.stays[drop.stays.size - 1]
    stay.left_at_step = @step
    stay.nights = time.days_between(stay.arrival.on, @today)
    stay.half_days = half_days_between(stay.arrival.on, @today)
  }

  if empties { _ = @held.swap_remove(container) }
  @step += 1
  drops
}

// For age, the night before 29 February and the night after it each count as half a day.
fn half_days_between(since: Date, until: Date) -> Int {
  var half_days = 2 * time.days_between(since, until)
  for year in since.year..=until.year {
    leap_day = Date.of(year, 2, 29) else continue
    if since < leap_day <= until { half_days -= 1 }
    if since <= leap_day < until { half_days -= 1 }
  }

  half_days
}

// The waits are near the limits that the definitions set, and some end on a leap day.
fn Model.wait(edit self, edit rng: random.Rng) {
  days = [0, 0, 1, 30, 179, 180, 364, 365, 366, 1095, rng.below(1500)][rng.below(11)]
  later = if rng.below(12) == 0 { Date.of((@today.year / 4 + 1) * 4, 2, 29) } else { none }
  @today = later else @today.plus_days(days) else panic("a history is short")
}

fn Model.slips(self, edit rng: random.Rng, one_in: Int) -> Bool {
  rng.below(if @is_sloppy { 4 } else { one_in }) == 0
}

fn Model.fill(edit self, edit rng: random.Rng, into: Container) {
  site = Site.all[if rng.below(4) == 0 { 1 + rng.below(2) } else { 0 }]
  spirit: Spirit = if rng.below(8) == 0 { :grain } else { :malt }
  amount = [1, 800, 800, 801][rng.below(4)]
  var fill = Fill {
    date: @today,
    into: into.label,
    litres: Amount.units(amount),
    distillery: site.label,
    spirit,
  }

  var origin: Origin? = Origin {
    distillery: site.label,
    region: site.region,
    country: site.country,
    spirit,
  }

  if @slips(edit rng, 30) {
    if rng.below(2) == 0 { fill.distillery = none } else { fill.spirit = none }
    origin = none
  }

  @movements.push(:fill(fill))
  @pour(
    into,
    [Drop { origin, amount: F64(amount) }],
    amount,
    if origin is none { :no_origin } else { none },
  )
}

// Most of these fit in a container's allowance, and some just miss.
fn Model.random_gain(self, edit rng: random.Rng, container: Container) -> Int {
  allowance = @held.get(container)?.allowance else 0
  if allowance == 0 { return 0 }
  if @slips(edit rng, 10) { return allowance + 1 }
  [0, 1, allowance, rng.below(allowance)][rng.below(4)]
}

// Most regauges are of a container that's in use, and find no more than the books allow.
fn Model.random_regauge(edit self, edit rng: random.Rng) {
  is_careless = @slips(edit rng, 15)
  choices = Container.all.filter(it => is_careless or @held.has(it))
  container = choices[rng.below(choices.size)]
  gain = if is_careless { 1 + 1000 * rng.below(2) } else { @random_gain(edit rng, container) }
  most = (@held.get(container)?.amount else 0) + gain
  @regauge(container, [0, min(1, most), most, most, most, rng.below(most + 1)][rng.below(6)])
}

// Makes one random movement. Most draws are ones that the books allow, or every run would be a gap.
fn Model.move(edit self, edit rng: random.Rng, is_last: Bool) {
  @wait(edit rng)
  if @is_gauged and not @held.is_empty() and rng.below(3) == 0 {
    @random_regauge(edit rng)
    @wait(edit rng)
  }

  into = Container.all[if @slips(edit rng, 40) { 7 } else { rng.below(7) }]
  stocked = Container.all.filter(it => it != into and (@held.get(it)?.amount else 0) > 0)
  if stocked.is_empty() or (not is_last and rng.below(3) == 0) { return @fill(edit rng, into) }

  var draws = List<Draw>(), drops = List<Drop>(), total = 0
  for _ in 0..[1, 1, 2, 2, 3][rng.below(5)] {
    is_careless = @slips(edit rng, 30)
    choices = if is_careless { Container.all.filter(it => it != into) } else { stocked }
    from = choices[rng.below(choices.size)]
    in_books = @held.get(from)?.amount else 0
    if in_books == 0 and not is_careless { continue }

    // Some draws take exactly what the books show, and some just miss that.
    most = if is_careless {
      in_books + 1 + 1000 * rng.below(2)
    } else {
      in_books + @random_gain(edit rng, from)
    }

    amount = if rng.below(3) == 0 { max(most - rng.below(2), 1) } else { 1 + rng.below(most) }
    empties = rng.below(2) == 0
    draws.push(Draw { from: from.label, litres: Amount.units(amount), empties })
    drops.append(@draw(from, amount, empties))
    total += amount
  }

  on = "{@today}"
  if is_last or rng.below(4) == 0 {
    label = Label { age: 1 + rng.below(6), claims: @definitions.keys() }
    @movements.push(bottle(on, draws, "{@bottled.size}", label))
    @bottled.push(drops)
    @step += 1
  } else {
    is_transfer = draws.size == 1 and rng.below(2) == 0
    @movements.push(
      if is_transfer { transfer(on, draws[0], into.label) } else { blend(on, draws, into.label) }
    )
    @pour(into, drops, total)
  }
}

// Lists the movements in any order that keeps each day's own in theirs.
fn Model.shuffled_movements(self, edit rng: random.Rng) -> List<Movement> {
  var dates = @movements.map(movement => movement.date()), unlisted = copy @movements
  rng.shuffle(edit dates)
  dates.map(date => {
    unlisted.remove(unlisted.find_where(it => it.date() == date) else panic("each has a date"))
  })
}

fn Stay.wood(self) -> Str { @arrival.container.wood }

fn Drop.in_wood(self) -> List<Stay> { @stays.filter(stay => stay.wood() != "steel") }

fn Drop.half_days(self) -> Int { @in_wood().sum(stay => stay.half_days) }

fn Drop.days(self) -> Int { @half_days() / 2 }

fn Drop.has_first_wood(self, types: [Text]) -> Bool {
  @in_wood().any(stay => not types.has(stay.wood()) and stay.nights > 0)
}

fn Drop.days_of_finish(self, types: [Text]) -> Int {
  stays = @in_wood()
  last_other = stays.find_last_where(stay => not types.has(stay.wood())) else -1
  stays[last_other + 1..].sum(stay => stay.nights)
}

fn Drop.is_from(self, rule: OriginRule) -> Bool {
  origin = @origin else return false
  match rule {
    :distillery(names) => names.has(origin.distillery)
    :region(names) => names.has(origin.region)
    :country(names) => names.has(origin.country)
    :spirit(spirit) => origin.spirit == spirit
  }
}

fn Model.has_gap(self, drop: Drop) -> Bool {
  drop.origin is none
    or drop.stays.any(stay => stay.arrival.container == :x or @overdrawn.has(stay.arrival.filling))
}

fn Model.meets(self, condition: Condition, drops: [Drop]) -> Bool {
  have_aged = drops.all(drop => drop.days() > 0)
  stays = drops.flat_map(drop => drop.in_wood())
  match condition {
    :aged(years) => drops.all(drop => drop.days() >= years * 365)
    :origin(rule) => drops.all(drop => drop.is_from(rule))
    :matured_in(types) => have_aged and stays.all(stay => types.has(stay.wood()))
    :finished_in(rule) => drops.all(drop => {
      drop.has_first_wood(rule.types) and drop.days_of_finish(rule.types) >= rule.days
    })
    :one_distillery => drops.all(drop => drop.origin?.distillery == drops[0].origin?.distillery)
    :one_cask => have_aged
      and stays.all(stay => stay.arrival.filling == stays[0].arrival.filling)
      and drops.all(drop => drop.entry().on == drops[0].entry().on)
      and @left_together(drops)
    :one_last_cask => have_aged and @left_together(drops)
  }
}

// Whether the drops all left one last cask, and nothing went into it between the first and the
// last.
fn Model.left_together(self, drops: [Drop]) -> Bool {
  stays = drops.filter_map(drop => drop.in_wood().last()).sorted_by(stay => stay.left_at_step)
  first = stays[0]
  last = stays[stays.size - 1]
  stays.all(stay => stay.arrival.filling == first.arrival.filling) and not @arrivals.any(it => {
    it.filling == first.arrival.filling and first.left_at_step < it.step < last.left_at_step
  })
}

fn Model.conditions_of(self, about: Claim) -> List<Condition> {
  match about {
    :age(years) => [:aged(years)]
    :defined(wording) => @definitions[wording]
  }
}

fn Model.is_true(self, about: Claim, drops: [Drop]) -> Bool {
  not drops.any(drop => @has_gap(drop))
    and @conditions_of(about).all(condition => @meets(condition, drops))
}

fn Model.offer(self, drops: [Drop]) -> Offer? {
  youngest = try drops.map(drop => drop.days()).min()
  age = if drops.any(drop => @has_gap(drop)) { none } else { youngest / 365 }
  Offer { age, claims: @definitions.keys().filter(wording => @is_true(:defined(wording), drops)) }
}

// Each drop waits where it was drawn from, until the youngest is no longer short.
fn Model.old_enough_on(self, about: Claim, drops: [Drop], bottled: Date) -> Date? {
  :age(years) = about else return none
  young = drops.filter(drop => drop.days() < years * 365)
  if drops.any(drop => @has_gap(drop)) { return none }
  if young.any(drop => drop.stays.last()?.wood() == "steel") { return none }

  var on = bottled
  loop {
    ages = young.map(drop => {
      stay = drop.stays[drop.stays.size - 1]
      (drop.half_days() - stay.half_days + half_days_between(stay.arrival.on, on)) / 2
    })

    short = years * 365 - (try ages.min())
    if short <= 0 { return on }
    on = try on.plus_days(short)
  }
}

fn Model.arrival_of(self, culprit: Culprit) -> Arrival {
  found =
    @arrivals.first_where(it => it.step == culprit.step) else panic("a culprit had an arrival")
  expect found.container.label == culprit.container and found.on == culprit.since
  expect found.filling == culprit.filling
  found
}

// Whether this stay was in the arrival's filling, and hadn't ended before it.
fn Stay.is_past(self, arrival: Arrival) -> Bool {
  @arrival.filling == arrival.filling and @left_at_step >= arrival.step
}

fn Drop.went_through(self, arrival: Arrival) -> Bool { @stays.any(stay => stay.is_past(arrival)) }

// Where a fault of age or origin is laid: its first cask, or its first tank if it had no cask.
fn Drop.entry(self) -> Arrival { (@in_wood().first() else @stays[0]).arrival }

fn Model.has_gap_at(self, arrival: Arrival, gap: Gap) -> Bool {
  match gap {
    :no_type => arrival.container == :x
    :no_origin => arrival.gap == gap
    :no_fill | :gauged_with_no_fill =>
      @arrivals.any(it => it.filling == arrival.filling and it.gap == gap)
    :overdrawn(_) | :overgauged(_) => @overdrawn.get(arrival.filling) == gap
  }
}

// Whether a reason is true of the cask that it's given for, and is one that the claim cares about.
// `rest` is the drops that avoid every cask that's named.
fn Model.is_fair(
  self,
  reason: Reason,
  named: Arrival,
  required: [Condition],
  drops: [Drop],
  rest: [Drop],
) -> Bool {
  entered = drops.filter(drop => drop.entry() == named)
  laid = drops.filter(drop => drop.entry().filling == named.filling)
  left_last = drops.filter(drop => drop.in_wood().last() is some(stay) and stay.is_past(named))
  finishes = required.filter_map(it => if it is :finished_in(rule) { rule } else { none })
  asks_for_one_cask = required.has(:one_cask) or required.has(:one_last_cask)
  match reason {
    :gap(gap) => @has_gap_at(named, gap)
    :too_young(days) => laid.any(drop => drop.days() == days) and entered.any(drop => {
      drop.days() >= days
        and required.any(it => not @meets(it, [drop]) and (drop.days() == 0 or it is :aged(_)))
    })
    :wrong_origin(origin) => entered.any(drop => {
      drop.origin == origin and required.any(it => it is :origin(rule) and not drop.is_from(rule))
    })
    :wrong_wood(wood) => wood == named.container.wood
      and (required.any(it => it is :matured_in(types) and not types.has(wood))
        or (not left_last.is_empty() and finishes.any(rule => not rule.types.has(wood))))
    :no_first_wood =>
      finishes.any(rule => left_last.any(drop => not drop.has_first_wood(rule.types)))
    :short_finish(days) => finishes.any(rule => {
      days < rule.days and left_last.any(drop => drop.days_of_finish(rule.types) == days)
    })
    :other_distillery(found, kept) => required.has(:one_distillery)
      and found != kept
      and entered.any(drop => drop.origin?.distillery == found)
      and drops.any(drop => drop.origin?.distillery == kept)
      and rest.all(drop => drop.origin?.distillery == kept)
    :other_cask(kept, since) => asks_for_one_cask and @arrivals.any(it => {
      it.container.label == kept
        and it.on == since
        and it.filling != named.filling
        and drops.any(drop => drop.went_through(it))
        and rest.all(drop => drop.in_wood().last()?.arrival.filling == it.filling)
    })
    :refilled => asks_for_one_cask and drops.any(drop => {
      drop.in_wood().last() is some(stay)
        and stay.arrival.filling == named.filling
        and not stay.is_past(named)
    })
    :topped_up => required.has(:one_cask)
      and not entered.is_empty()
      and drops.any(drop => drop.entry().filling == named.filling and drop.entry().on < named.on)
  }
}

// The containers that drops went into after a named cask, apart from those that are named.
fn reached_from(named: [Arrival], drops: [Drop]) -> Set<Text> {
  var reached = Set<Text>()
  for drop in drops {
    first = drop.stays.find_where(stay => named.any(it => stay.is_past(it))) else continue
    for stay in drop.stays[first + 1..] {
      if not named.any(it => it.filling == stay.arrival.filling and it.step <= stay.arrival.step) {
        reached.add(stay.arrival.container.label)
      }
    }
  }

  reached
}

fn is_about_each_drop(condition: Condition) -> Bool {
  condition is not :one_distillery | :one_cask | :one_last_cask
}

// The report's line for each gap that any of these drops has.
fn Model.gap_lines(self, drops: [Drop]) -> List<Text> {
  var found = Set<(Text, Text, Text)>()
  for arrival in drops.flat_map(drop => drop.stays.map(stay => stay.arrival)) {
    name: Text = arrival.container.label
    first = @arrivals.first_where(it => it.filling == arrival.filling) else panic("it's one")
    if arrival.gap == :no_origin {
      found.add(("{arrival.on}", name, "a fill's distillery or spirit isn't recorded"))
    }

    if arrival.container == :x { found.add(("{first.on}", name, "its type isn't recorded")) }
    if first.gap == :no_fill {
      found.add(("{first.on}", name, "spirit was drawn when none was recorded in it"))
    } else if first.gap == :gauged_with_no_fill {
      found.add(("{first.on}", name, "spirit was gauged when none was recorded in it"))
    } else if @overdrawn.get(arrival.filling) is some(:overdrawn(on)) {
      found.add(("{first.on}", name, "by {on}, more was drawn than was put in"))
    } else if @overdrawn.get(arrival.filling) is some(:overgauged(on)) {
      found.add(("{first.on}", name, "by {on}, more was found than the books showed"))
    }
  }

  found.keys().sorted().map(((since, name, wording)) => "  GAP: {name} (since {since}): {wording}")
}

// The report's line for each filling that any of these drops was in, if its gains all passed.
fn Model.gain_lines(self, drops: [Drop]) -> List<Text> {
  var lines = List<Text>()
  for first in @arrivals {
    total = @passed.get(first.step) else continue
    if @overdrawn.has(first.step) or not drops.any(drop => drop.went_through(first)) { continue }
    litres = "{total / 100}.{(total % 100).zero_pad(2)} litres"
    lines.push("  GAIN: {first.container.label} (since {first.on}): {litres}, within tolerance")
  }

  lines
}

fn Model.compare(self, review: Review, drops: [Drop]) {
  lines = report.text(review).lines().map(line => Text(line))
  expect lines.filter(line => line.starts_with("  GAP")) == @gap_lines(drops)
  expect lines.filter(line => line.starts_with("  GAIN")) == @gain_lines(drops)
  expect review.supported == @offer(drops)
  for verdict in review.verdicts {
    expect verdict.is_accepted() == @is_true(verdict.about, drops)
    refused = verdict.refusal else continue
    expect not refused.culprits.is_empty()
    expect refused.old_enough_on == @old_enough_on(verdict.about, drops, review.date)

    // Leaving the culprits out always mends the claim.
    if refused.without_them is some(offer) {
      expect match verdict.about {
        :age(years) => offer.age is some(age) and age >= years
        :defined(wording) => offer.claims.has(wording)
      }
    }

    arrivals = refused.culprits.map(culprit => @arrival_of(culprit))
    rest = drops.filter(drop => not arrivals.any(arrival => drop.went_through(arrival)))
    expect refused.without_them == @offer(rest)
    expect refused.went_into.sorted() == reached_from(arrivals, drops).keys().sorted()
    expect Set.of(arrivals.map(arrival => arrival.filling)).size == arrivals.size
    for at, culprit in refused.culprits {
      expect @is_fair(culprit.reason, arrivals[at], @conditions_of(verdict.about), drops, rest)
      expect culprit.fill is none or drops.any(drop => drop.is_shown_by(culprit.reason))
    }

    if verdict.about is :age(_) and review.gaps.is_empty() {
      shown =
        refused.culprits.filter_map(it => if it.reason is :too_young(days) { days } else { none })
      expect shown.min() == drops.map(drop => drop.days()).min()
    }

    // Where one drop can break a claim by itself, no cask is named without such a drop.
    if not @conditions_of(verdict.about).all(is_about_each_drop) { continue }
    for arrival in arrivals {
      expect drops.any(drop => drop.went_through(arrival) and not @is_true(verdict.about, [drop]))
    }
  }
}

// The fixtures' definitions, some others, and one that's put together from any of those.
fn random_definitions(edit rng: random.Rng) -> Definitions {
  var definitions = warehouse([]).definitions
  definitions["one last cask"] = [:one_last_cask]
  definitions["Scotch"] = [:origin(:country(["Scotland"]))]
  definitions["grain"] = [:origin(:spirit(:grain))]
  definitions["Ardle or Corrib"] = [:origin(:distillery(["Ardle", "Corrib"]))]
  definitions["wine matured"] = [:matured_in(["sherry", "port"])]
  definitions["wine finished"] = [:finished_in(FinishRule { types: ["sherry", "port"], days: 365 })]

  conditions = definitions.values().flat_map(definition => definition)
  definitions["house style"] =
    List.filled_by(2 + rng.below(2), _ => conditions[rng.below(conditions.size)])
  definitions
}

// Makes some random movements, and gives the library the records of them.
fn Model.play(edit self, edit rng: random.Rng, length: Int) -> Books {
  if @is_gauged {
    for wood in ["bourbon", "sherry", "port", "steel"] {
      @tolerances[wood] = [0, 50, 137, 200, 200][rng.below(5)]
    }
  }

  for at in 0..length { @move(edit rng, at == length - 1) }

  var supplied = warehouse(@shuffled_movements(edit rng))
  supplied.definitions = @definitions
  for wood, tolerance in @tolerances {
    edit container_type = supplied.container_types.get(wood) else panic("the fixtures list it")
    container_type.tolerance = Tolerance.units(tolerance)
  }

  Books(supplied)
}

fn compare_history(
  seed: u64,
  length: Int,
  is_sloppy: Bool = false,
  is_gauged: Bool = false,
) -> List<Review> {
  var rng = random.new(seed)
  var model = Model { definitions: random_definitions(edit rng), is_sloppy, is_gauged }
  books = model.play(edit rng, length)
  var reviews = List<Review>()
  for at, drops in model.bottled {
    review = books.review("{at}") else panic("it was bottled")
    model.compare(review, drops)
    reviews.push(review)
  }

  reviews
}

type Length = Int where 2 <= it <= 30

test "any history is judged as the model judges it" (seed: u64, length: Length) {
  _ = compare_history(seed, length)
}

test "a history that's full of gaps is judged as the model judges it" {
  set_time_limit(120s)
  for seed in 0..1000 {
    _ = compare_history(u64(seed), 2 + seed % 25, is_sloppy: true)
  }
}

test "a history with regauges and tolerances is judged as the model judges it" {
  set_time_limit(120s)
  var seen = Map<Text, Int>()
  for seed in 0..2000 {
    for review in compare_history(
      u64(seed),
      2 + seed % 25,
      is_sloppy: seed % 4 == 0,
      is_gauged: true,
    ) {
      if review.gaps.is_empty() { seen.increment("no gap") }
      if review.gains.size > 1 { seen.increment("several gains") }
      if review.gains.size > 0 and review.gaps.size > 0 { seen.increment("a gain and a gap") }
      for dated in review.gaps {
        if dated.gap is :overgauged(_) { seen.increment("found too much") }
        if dated.gap is :gauged_with_no_fill { seen.increment("found from nothing") }
      }
    }
  }

  expect seen.size == 5 and seen.all((_, count) => count >= 50)
}

test "the histories reach both verdicts on every claim" {
  set_time_limit(120s)
  var seen = Map<(Text, Bool), Int>()
  for seed in 0..2000 {
    for review in compare_history(u64(seed), 2 + seed % 20) {
      for verdict in review.verdicts {
        name: Text = if verdict.about is :defined(wording) { wording } else { "age" }
        seen.increment((name, verdict.is_accepted()))
      }
    }
  }

  // There are twelve definitions, and the age.
  expect seen.size == 2 * 13 and seen.all((_, count) => count >= 20)
}

// The verdict on the last bottling's age, if it were made on another day.
fn Model.age_verdict_on(self, date: Date) -> Verdict {
  var movements = copy @movements
  :bottling(bottling) = movements.pop() else panic("the history ends with a bottling")
  movements.push(bottle("{date}", bottling.draws, label: Label { age: bottling.label.age }))
  review_of(movements).verdicts[0]
}

test "a bottling that's put off is accepted on its date and not before, or never if it has none" {
  set_time_limit(120s)
  var seen = Map<Text, Int>()
  for seed in 0..2000 {
    var rng = random.new(u64(seed))
    var model = Model { definitions: warehouse([]).definitions }
    _ = model.play(edit rng, 2 + seed % 10)
    if model.movements.last() is not some(:bottling(_)) { continue }

    refused = model.age_verdict_on(model.today).refusal else continue
    if refused.old_enough_on is some(on) {
      eve = on.plus_days(-1) else panic("a history starts in 2000")
      expect on > model.today
      expect model.age_verdict_on(on).is_accepted() and not model.age_verdict_on(eve).is_accepted()
      seen.increment(
        if (model.today.month, model.today.day) == (2, 29) { "leap day" } else { "date" }
      )
    } else {
      expect not model.age_verdict_on(fixtures.date("9999-12-31")).is_accepted()
      seen.increment(if refused.culprits[0].reason is :gap(_) { "gap" } else { "tank" })
    }
  }

  expect seen.size == 4 and seen.all((_, count) => count >= 20)
}

fn culprits_of(review: Review, wording: Str) -> List<Culprit> {
  verdict = review.verdicts.first_where(it => it.about == :defined(wording))
    else panic("a label has every claim")
  verdict.refusal?.culprits else []
}

// Whether one is the largest, give or take rounding.
fn is_most<K: Key>(amounts: Map<K, F64>, kept: K) -> Bool {
  amounts.all((_, amount) => amount <= amounts[kept] * 1.000001)
}

fn expect_main_distillery(culprits: [Culprit], drops: [Drop]) {
  var amounts = Map<Text, F64>()
  for drop in drops {
    origin = drop.origin else panic("gaps were left out")
    amounts.get_or_insert(origin.distillery, 0.0) += drop.amount
  }

  for culprit in culprits {
    if culprit.reason is :other_distillery(_, kept) { expect is_most(amounts, kept) }
  }
}

fn expect_main_cask(culprits: [Culprit], drops: [Drop], prefers_first_casks: Bool) {
  var amounts = Map<Int, F64>()
  for drop in drops {
    stay = drop.in_wood().last() else panic("spirit that never aged was left out")
    amounts.get_or_insert(stay.arrival.filling, 0.0) += drop.amount
  }

  first_casks = drops.map(drop => drop.entry().filling)
  if prefers_first_casks and first_casks.any(filling => amounts.has(filling)) {
    amounts.retain((filling, _) => first_casks.has(filling))
  }

  kept = amounts.keys().filter(filling => {
    not culprits.any(it => it.filling == filling and it.reason is :other_cask(_, _))
  })

  expect kept.size == 1 and is_most(amounts, kept[0])
}

// A single cask is named from its first top-up, unless that came after a draw for the bottling.
fn expect_first_top_up(culprits: [Culprit], drops: [Drop]) {
  others = culprits.filter(it => it.reason is :other_cask(_, _)).map(it => it.filling)
  draws = drops.filter_map(drop => drop.in_wood().last())
  first_draw = draws.filter(it => not others.has(it.arrival.filling)).min_by(it => it.left_at_step)
    else panic("one cask is kept")

  entries = drops.map(drop => drop.entry()).filter(it => first_draw.is_past(it))
  top_ups = entries.filter(entry => entries.any(it => it.on < entry.on))
  expect culprits.first_where(it => it.reason == :topped_up)?.step
    == top_ups.map(entry => entry.step).min()
}

// The other conditions always ask for some wood, so that they leave out spirit that never aged.
fn compare_whats_kept(seed: u64, length: Int, is_gauged: Bool = false) {
  var rng = random.new(seed)
  conditions = random_definitions(edit rng).values().flat_map(it => it).filter(is_about_each_drop)
  var others: List<Condition> = [:matured_in(["bourbon", "sherry", "port"])]
  for _ in 0..rng.below(3) { others.push(conditions[rng.below(conditions.size)]) }

  var model = Model { definitions: Map(), is_gauged }
  model.definitions["others"] = others
  model.definitions["one distillery"] = others + [:one_distillery]
  model.definitions["one cask"] = others + [:one_cask]
  model.definitions["one last cask"] = others + [:one_last_cask]
  books = model.play(edit rng, length)
  for at, drops in model.bottled {
    review = books.review("{at}") else panic("it was bottled")
    named = culprits_of(review, "others").map(culprit => model.arrival_of(culprit))
    left = drops.filter(drop => not named.any(arrival => drop.went_through(arrival)))
    if left.is_empty() { continue }

    expect_main_distillery(culprits_of(review, "one distillery"), left)
    expect_main_cask(culprits_of(review, "one cask"), left, prefers_first_casks: true)
    expect_first_top_up(culprits_of(review, "one cask"), left)
    expect_main_cask(culprits_of(review, "one last cask"), left, prefers_first_casks: false)
  }
}

// Few histories have a close choice, so this tries more of them than a test's parameters would.
test "what's kept gave the most of the spirit that a claim's other conditions leave" {
  set_time_limit(120s)
  for seed in 0..3000 { compare_whats_kept(u64(seed), 10 + seed % 20) }
}

test "what's kept goes by the books after a regauge or a gain too" {
  set_time_limit(120s)
  for seed in 0..2000 {
    compare_whats_kept(u64(seed), 10 + seed % 20, is_gauged: true)
  }
}

// Whether a reason gives this drop's age, origin or distillery.
fn Drop.is_shown_by(self, reason: Reason) -> Bool {
  match reason {
    :too_young(days) => @days() == days
    :wrong_origin(origin) => @origin == origin
    :other_distillery(found, _) => @origin?.distillery == found
    else => false
  }
}

// `left` is the spirit that wasn't left out already.
fn expect_exact_blame(culprit: Culprit, left: [Drop]) {
  laid = left.filter(drop => drop.entry().filling == culprit.filling)
  if culprit.reason is :too_young(days) { expect days == laid.map(drop => drop.days()).min() }

  fills = laid.filter(drop => drop.is_shown_by(culprit.reason)).map(drop => drop.stays[0].arrival)
  first = fills.min_by(fill => fill.step) else panic("some spirit is to blame")
  is_named = first.container.label == culprit.container and first.on == culprit.since
  expect culprit.fill
    == if is_named { none } else { BlamedFill { into: first.container.label, date: first.on } }
}

// Each claim adds one condition to another claim, so what that one names is left out already.
// Returns the culprits of the added conditions.
fn compare_blame(seed: u64, length: Int) -> List<Culprit> {
  var rng = random.new(seed)
  conditions = random_definitions(edit rng).values().flat_map(it => it).filter(is_about_each_drop)
  anywhere: List<Condition> = [:origin(:country(["Scotland", "Ireland"]))]
  var others = copy anywhere
  for _ in 0..rng.below(3) { others.push(conditions[rng.below(conditions.size)]) }

  var model = Model { definitions: Map() }
  model.definitions["anywhere"] = anywhere
  model.definitions["any wood"] = anywhere + [:matured_in(["bourbon", "sherry", "port"])]
  model.definitions["others"] = others
  model.definitions["aged"] = others + [:aged(1 + rng.below(12))]
  model.definitions["Connacht"] = others + [:origin(:region(["Connacht"]))]
  model.definitions["one distillery"] = others + [:one_distillery]
  books = model.play(edit rng, length)

  var added = List<Culprit>()
  for at, drops in model.bottled {
    review = books.review("{at}") else panic("it was bottled")
    for wording in ["any wood", "aged", "Connacht", "one distillery"] {
      earlier = culprits_of(review, if wording == "any wood" { "anywhere" } else { "others" })
      named = earlier.map(culprit => model.arrival_of(culprit))
      left = drops.filter(drop => not named.any(arrival => drop.went_through(arrival)))
      for culprit in culprits_of(review, wording).filter(it => not earlier.has(it)) {
        expect_exact_blame(culprit, left)
        added.push(culprit)
      }
    }
  }

  added
}

test "a cask's reason and fill are those of the spirit that's laid to it, and not left out already" {
  set_time_limit(120s)
  var seen = Map<Text, Int>()
  for seed in 0..3000 {
    for culprit in compare_blame(u64(seed), 10 + seed % 20) {
      fill = culprit.fill else continue
      seen.increment(match culprit.reason {
        :too_young(0) => "never aged"
        :too_young(_) => if fill.into == culprit.container { "top-up" } else { "age" }
        :wrong_origin(_) => "origin"
        else => "distillery"
      })
    }
  }

  expect seen.size == 5 and seen.all((_, count) => count >= 20)
}
