// Words a review for the clerk.
import printf
import ./labels { Claim, Offer, Review }

pub fn text(review: Review) -> Text {
  var lines: List<Text> = ["{review.bottling}, bottled {review.date}"]
  for verdict in review.verdicts {
    outcome = if verdict.is_accepted() { "accepted" } else { "REFUSED" }
    lines.push("  {outcome}: {claim_text(verdict.about)}")
  }

  lines.push("  The records support: {offer_text(review.supported)}")

  // A line break in a name could otherwise forge a verdict.
  lines.map(line => printf.replace_control_chars(line) + "\n").join("")
}

fn claim_text(about: Claim) -> Text {
  match about {
    :age(years) => "{years.with_noun("year")} old"
    :defined(wording) => wording
  }
}

fn offer_text(offer: Offer) -> Text {
  var claims = List<Text>()
  if offer.age is some(years) and years >= 1 { claims.push(claim_text(:age(years))) }
  claims.extend(offer.claims)
  if claims.is_empty() { "no claim" } else { claims.join("; ") }
}
