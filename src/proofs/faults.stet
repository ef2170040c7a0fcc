// Shows that a drop which breaks a condition goes through one of its faults.
part of faults

spec fn gives_a_finish(trail: Trail, draw: LastDraw, rule: FinishRule) -> Bool {
  every drop: [Stay] {
    if wood.left_by(trail, drop, draw) {
      drops.has_first_wood(drop, rule.types) and drops.days_of_finish(drop, rule.types) >= rule.days
    }
  }
}

spec fn has_casks(trail: Trail, suspects: [Size]) -> Bool {
  every at, lot in trail.lots { lot.vessel is :tank or suspects.has(at) }
}

spec fn has_last_casks(trail: Trail, suspects: [Size]) -> Bool {
  every at in 0..trail.lots.size {
    if wood.is_last_cask(trail, at) { suspects.has(at) }
  }
}
