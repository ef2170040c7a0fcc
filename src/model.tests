// Compares the library with a slow model that follows each drop by itself, and shares no code with
// it.
import random
import ./fixtures { blend, bottle, fill, warehouse }
import ./labels { Books, Claim, Offer, Review }
import ./records { Draw, Label, Movement }
import ./refusal { Culprit }

table Container | label: Str | wood: Str {
  b1            | "B1"       | "bourbon"
  b2            | "B2"       | "bourbon"
  s1            | "S1"       | "sherry"
  s2            | "S2"       | "sherry"
  t1            | "T1"       | "steel"
  t2            | "T2"       | "steel"
  x             | "X"        | "unknown"
}

// Time is counted in months since January 2000, and steps count the movements.
data Stay { container: Container, filling: Int, from: Int, to: Int = 0, left_at_step: Int = 0 }
data Drop { distillery: Text, stays: List<Stay> }
data Held { filling: Int, litres: Int = 0, drops: List<Drop> = [] }
data Arrival { container: Container, filling: Int, month: Int, step: Int }

data Model {
  month: Int = 0,
  step: Int = 0,
  held: Map<Container, Held> = Map(),
  overdrawn: Set<Int> = Set(),
  arrivals: List<Arrival> = [],
  bottled: List<List<Drop>> = [],
  movements: List<Movement> = [],
}

fn date_of(month: Int) -> Text { "{2000 + month / 12}-{(month % 12 + 1).zero_pad(2)}-01" }

fn Model.pour(edit self, container: Container, drops: [Drop], litres: Int) {
  @step += 1
  edit held = @held.get_or_insert(container, Held { filling: @step })
  if held.litres == 0 and not @overdrawn.has(held.filling) { held = Held { filling: @step } }
  held.litres += litres
  stay = Stay { container, filling: held.filling, from: @month }
  for drop in drops {
    held.drops.push_unique(Drop { ..drop, stays: drop.stays + [stay] })
  }

  @arrivals.push(Arrival { container, filling: held.filling, month: @month, step: @step })
}

fn Model.draw(edit self, container: Container, litres: Int, empties: Bool) -> List<Drop> {
  if not @held.has(container) { @pour(container, [Drop { distillery: "?", stays: [] }], 0) }
  @step += 1
  edit held = @held.get(container) else panic("it was just added")
  if litres > held.litres { @overdrawn.add(held.filling) }
  held.litres = max(held.litres - litres, 0)

  var drops = copy held.drops
  for edit drop in drops {
    edit stay = drop.stays[drop.stays.size - 1]
    stay.to = @month
    stay.left_at_step = @step
  }

  if empties { _ = @held.swap_remove(container) }
  drops
}

// Makes one random movement. Most draws are ones that the books allow, or every run would be a gap.
fn Model.move(edit self, edit rng: random.Rng, is_last: Bool) {
  @month += [0, 1, 5, 6, 14, 40][rng.below(6)]
  into = Container.all[if rng.below(40) == 0 { 6 } else { rng.below(6) }]
  stocked = Container.all.filter(it => it != into and (@held.get(it)?.litres else 0) > 0)
  if stocked.is_empty() or (not is_last and rng.below(3) == 0) {
    distillery = if rng.below(5) == 0 { "Brack" } else { "Ardle" }
    @movements.push(fill(date_of(@month), into.label, 8, distillery))
    return @pour(into, [Drop { distillery, stays: [] }], 8)
  }

  var draws = List<Draw>(), drops = List<Drop>(), total = 0
  for _ in 0..1 + rng.below(2) {
    is_careless = rng.below(30) == 0
    choices = if is_careless { Container.all.filter(it => it != into) } else { stocked }
    from = choices[rng.below(choices.size)]
    in_books = @held.get(from)?.litres else 0
    if in_books == 0 and not is_careless { continue }

    litres = 1 + rng.below(if is_careless { 20 } else { in_books })
    empties = rng.below(2) == 0
    draws.push(Draw { from: from.label, litres: records.Amount.units(litres * 100), empties })
    drops.append(@draw(from, litres, empties))
    total += litres
  }

  if is_last or rng.below(4) == 0 {
    label = Label { age: 1 + rng.below(6), claims: copy wordings }
    @movements.push(bottle(date_of(@month), draws, "{@bottled.size}", label))
    @bottled.push(drops)
  } else {
    @movements.push(blend(date_of(@month), draws, into.label))
    @pour(into, drops, total)
  }
}

fn Stay.days(self) -> Int {
  var days = 0
  for month in @from..@to {
    days += [31, 28, 31, 30, 31, 30, 31, 31, 30, 31, 30, 31][month % 12]
  }

  days
}

fn Drop.in_wood(self) -> List<Stay> { @stays.filter(stay => stay.container.wood != "steel") }

fn Drop.days(self) -> Int { @in_wood().sum(stay => stay.days()) }

fn Drop.is_sherry_finished(self) -> Bool {
  stays = @in_wood()
  last_other = stays.find_last_where(stay => stay.container.wood != "sherry") else return false
  stays[last_other + 1..].sum(stay => stay.days()) >= 180
    and stays.any(stay => stay.container.wood != "sherry" and stay.days() > 0)
}

fn Model.has_gap(self, drop: Drop) -> Bool {
  drop.stays.any(stay => stay.container == :x or @overdrawn.has(stay.filling))
}

const wordings: List<Text> = [
  "Speyside", "single malt", "single cask", "sherry matured", "sherry finished", "one last cask",
]

fn Model.is_true(self, about: Claim, drops: [Drop]) -> Bool {
  if drops.any(drop => @has_gap(drop)) { return false }
  youngest = drops.map(drop => drop.days()).min() else panic("a bottle isn't empty")
  stays = drops.flat_map(drop => drop.in_wood())
  match about {
    :age(years) => youngest >= years * 365
    :defined("Speyside") => drops.all(drop => drop.distillery == "Ardle")
    :defined("single malt") => {
      youngest >= 3 * 365 and drops.all(drop => drop.distillery == drops[0].distillery)
    }
    :defined("single cask") => {
      youngest > 0 and stays.all(stay => stay.filling == stays[0].filling) and @left_together(drops)
    }
    :defined("sherry matured") =>
      youngest > 0 and stays.all(stay => stay.container.wood == "sherry")
    :defined("sherry finished") => drops.all(drop => drop.is_sherry_finished())
    :defined(_) => youngest > 0 and @left_together(drops)
  }
}

// Whether the drops all left one last cask, and nothing went into it between the first and the
// last.
fn Model.left_together(self, drops: [Drop]) -> Bool {
  stays = drops.filter_map(drop => drop.in_wood().last()).sorted_by(stay => stay.left_at_step)
  first = stays[0]
  last = stays[stays.size - 1]
  stays.all(stay => stay.filling == first.filling) and not @arrivals.any(arrival => {
    arrival.filling == first.filling and first.left_at_step < arrival.step < last.left_at_step
  })
}

fn Model.offer(self, drops: [Drop]) -> Offer? {
  youngest = try drops.map(drop => drop.days()).min()
  age = if drops.any(drop => @has_gap(drop)) { none } else { youngest / 365 }
  Offer { age, claims: wordings.filter(wording => @is_true(:defined(wording), drops)) }
}

// This is none if the container was filled twice that day, so that the name doesn't say which is
// meant.
fn Model.arrival_of(self, culprit: Culprit) -> Arrival? {
  found = @arrivals.filter(arrival => {
    arrival.container.label == culprit.container and date_of(arrival.month) == "{culprit.since}"
  })

  expect not found.is_empty()
  if found.size == 1 { found[0] } else { none }
}

fn Drop.went_through(self, arrival: Arrival) -> Bool {
  @stays.any(stay => stay.filling == arrival.filling and stay.left_at_step > arrival.step)
}

fn Model.compare(self, review: Review, drops: [Drop]) {
  expect review.supported == @offer(drops)
  for verdict in review.verdicts {
    expect verdict.is_accepted() == @is_true(verdict.about, drops)
    refused = verdict.refusal else continue
    expect not refused.culprits.is_empty()

    // Leaving the culprits out always mends the claim.
    if refused.without_them is some(offer) {
      expect match verdict.about {
        :age(years) => offer.age is some(age) and age >= years
        :defined(wording) => offer.claims.has(wording)
      }
    }

    arrivals = refused.culprits.filter_map(culprit => @arrival_of(culprit))
    if arrivals.size == refused.culprits.size {
      rest = drops.filter(drop => not arrivals.any(arrival => drop.went_through(arrival)))
      expect refused.without_them == @offer(rest)
    }

    // Where one drop can break a claim by itself, no cask is named without such a drop.
    if verdict.about is :defined("single malt" | "single cask" | "one last cask") { continue }
    for arrival in arrivals {
      expect drops.any(drop => drop.went_through(arrival) and not @is_true(verdict.about, [drop]))
    }
  }
}

fn compare_history(seed: u64, length: Int) -> List<Review> {
  var rng = random.new(seed), model = Model {}
  for at in 0..length { model.move(edit rng, at == length - 1) }

  var supplied = warehouse(model.movements)
  supplied.definitions["one last cask"] = [:one_last_cask]
  books = Books(supplied)
  var reviews = List<Review>()
  for at, drops in model.bottled {
    review = books.review("{at}") else panic("it was bottled")
    model.compare(review, drops)
    reviews.push(review)
  }

  reviews
}

type Length = Int where 2 <= it <= 30

test "any history is judged as the model judges it" (seed: u64, length: Length) {
  _ = compare_history(seed, length)
}

test "the histories reach both verdicts on every claim" {
  var seen = Map<(Text, Bool), Int>()
  for seed in 0..2000 {
    for review in compare_history(u64(seed), 2 + seed % 20) {
      for verdict in review.verdicts {
        name: Text = if verdict.about is :defined(wording) { wording } else { "age" }
        seen.increment((name, verdict.is_accepted()))
      }
    }
  }

  expect seen.size == 2 * (wordings.size + 1) and seen.all((_, count) => count >= 20)
}
