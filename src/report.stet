// Words a review for the clerk.
import printf
import ./calendar
import ./faults { Reason }
import ./labels { Claim, Offer, Refusal, Review }
import ./trail { Origin }

pub fn text(review: Review) -> Text {
  var lines: List<Text> = ["{review.bottling}, bottled {review.date}"]
  for verdict in review.verdicts {
    outcome = if verdict.is_accepted() { "accepted" } else { "REFUSED" }
    lines.push("  {outcome}: {claim_text(verdict.about)}")
    if verdict.refusal is some(refusal) { lines.append(refusal_lines(refusal)) }
  }

  for it in review.gaps {
    lines.push("  GAP: {it.container} (since {it.since}): {it.gap}")
  }

  for it in review.gains {
    litres = it.litres.text().with_commas()
    lines.push("  GAIN: {it.container} (since {it.since}): {litres} litres, within tolerance")
  }

  lines.push("  The records support: {offer_text(review.supported)}")

  // A line break in a name could otherwise forge a verdict.
  lines.map(line => printf.replace_control_chars(line) + "\n").join("")
}

fn claim_text(about: Claim) -> Text {
  match about {
    :age(years) => "{years.with_noun("year")} old"
    :defined(wording) => wording
  }
}

fn offer_text(offer: Offer) -> Text {
  var claims = List<Text>()
  if offer.age is some(years) and years >= 1 { claims.push(claim_text(:age(years))) }
  claims.extend(offer.claims)
  if claims.is_empty() { "no claim" } else { claims.join("; ") }
}

fn refusal_lines(refusal: Refusal) -> List<Text> {
  var lines = List<Text>()
  for culprit in refusal.culprits {
    lines.push("    {culprit.container} (since {culprit.since}) {reason_text(culprit.reason)}")
    if culprit.fill is some(fill) {
      lines.push("      That spirit came from the fill into {fill.into} on {fill.date}")
    }
  }

  them = if refusal.culprits.size == 1 { "it" } else { "them" }
  if not refusal.went_into.is_empty() {
    lines.push("    Spirit from {them} went into {refusal.went_into.join(", ")}")
  }

  rest = if refusal.without_them is some(offer) { offer_text(offer) } else { "no spirit is left" }
  lines.push("    Without {them}: {rest}")
  if refusal.old_enough_on is some(date) { lines.push("    Old enough on {date}") }
  lines
}

fn reason_text(reason: Reason) -> Text {
  match reason {
    :gap(gap) => "has a gap in its records: {gap}"
    :too_young(0) => "gives spirit that never aged"
    :too_young(days) => "gives spirit aged only {span_text(days)}"
    :wrong_origin(origin) => "gives {origin_text(origin)}"
    :wrong_wood(cask_type) => "is the wrong type of cask: {cask_type}"
    :no_first_wood => "gives spirit that didn't age in another type of cask first"
    :short_finish(days) => "gives spirit finished for only {days.with_noun("day")}"
    :other_distillery(found, kept) => "gives spirit from {found}, and not from {kept}"
    :other_cask(kept, since) => "is another cask than {kept} (since {since})"
    :refilled => "was refilled after some of this bottling was drawn from it"
    :topped_up => "was topped up with other spirit"
  }
}

fn origin_text(origin: Origin) -> Text {
  "{origin.spirit.name} spirit from {origin.distillery}, {origin.region}, {origin.country}"
}

fn span_text(days: Int) -> Text {
  years = calendar.whole_years(days)
  rest = (days % calendar.days_per_year).with_noun("day")
  if years == 0 { rest } else { "{years.with_noun("year")} and {rest}" }
}
