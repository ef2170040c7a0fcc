// Shows that a drop which breaks a condition goes through one of its faults.
part of faults

spec fn gives_a_finish(trail: Trail, draw: LastDraw, rule: FinishRule) -> Bool {
  every drop: [Stay] {
    if wood.left_by(trail, drop, draw) {
      drops.has_first_wood(drop, rule.types) and drops.days_of_finish(drop, rule.types) >= rule.days
    }
  }
}

spec fn KeptCask.keeps(self, trail: Trail, at: Int) -> Bool {
  trail.lots.get(at)?.filling == @filling and at < @cut_at
}
