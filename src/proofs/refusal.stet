// What holds between the rounds of a search for the casks behind a refusal.
part of refusal

spec fn Search.has(self, drop: [Stay]) -> Bool { @rest is some(rest) and rest.has(drop) }

spec fn Search.is_sound(self, traced: Trail) -> Bool {
  every filling, culprit in @named { culprit.filling == filling and is_on(traced, culprit) }
    and every drop: [Stay] {
      @has(drop) == (traced.has(drop) and avoids_named(drop, @named))
    }
}

spec fn Search.is_ready_for(self, required: [Condition]) -> Bool {
  every drop: [Stay] {
    if @has(drop) {
      not drops.has_gap(drop)
        and (drops.days_in_casks(drop) > 0
          or every condition in required { not needs_a_cask(condition) })
    }
  }
}

spec fn Search.meets(self, condition: Condition) -> Bool {
  every drop: [Stay] {
    every other: [Stay] {
      if @has(drop) and @has(other) { drops.meet(drop, other, condition) }
    }
  }
}

// Whether what's left meets the conditions that have had their turn. If an age is all that's wrong,
// nothing is named before its turn, so that turn finds the youngest spirit.
spec fn Search.has_mended(self, traced: Trail, required: [Condition], done: [Condition]) -> Bool {
  @is_sound(traced)
    and @is_ready_for(required)
    and every condition in done { @meets(condition) }
    and if is_refused_for_age(traced, required) {
      if done.is_empty() { @named.is_empty() } else { shows_the_youngest(traced, @named.values()) }
    }
}

spec fn covers(named: Map<Size, Culprit>, stay: Stay) -> Bool {
  Size.of(stay.filling) is some(filling)
    and named.get(filling) is some(culprit)
    and culprit.step <= stay.step
}

spec fn avoids_named(drop: [Stay], named: Map<Size, Culprit>) -> Bool {
  every stay in drop { not covers(named, stay) }
}

// Whether all that was named still is, and anything new begins with a lot on the trail.
spec fn adds_lots_of(named: Map<Size, Culprit>, was: Map<Size, Culprit>, rest: Trail) -> Bool {
  every filling, culprit in was { named.get(filling) is some(now) and now.step <= culprit.step }
    and every filling, culprit in named {
      was.get(filling) == culprit
        or (culprit.filling == filling and any lot in rest.lots { culprit.begins(lot.stay()) })
    }
}

spec fn shows(named: Map<Size, Culprit>, found: [Fault]) -> Bool {
  every _, culprit in named {
    any fault in found { fault.reason == culprit.reason }
  }
    and every fault in found {
      any _, culprit in named { blame.stands_for(culprit.reason, fault.reason) }
    }
}
