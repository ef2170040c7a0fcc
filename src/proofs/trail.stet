// Shows that cutting a trail from a longer list of lots keeps what it should.
part of trail

pub spec fn is_drawn_on(lots: [Lot], from: Int) -> Bool {
  any into in from + 1..lots.size { into >= 0 and lots[into].draws_on(from) }
}

pub spec fn are_rising(positions: [Size]) -> Bool {
  every later in 0..positions.size {
    every earlier in 0..later { positions[earlier] < positions[later] }
  }
}

// Whether the last of the lots at these positions could be a bottle, and each other is a source of
// a later one.
pub spec fn lead_to_a_bottle(all: [Lot], positions: [Size]) -> Bool {
  positions.size > 0
    and are_rising(positions)
    and every at in positions { at < all.size }
    and all[positions[positions.size - 1]].could_be_a_bottle()
    and every from in 0..positions.size - 1 {
      any into in from + 1..positions.size { all[positions[into]].draws_on(positions[from]) }
    }
}

pub spec fn is_cut_from(lots: [Lot], all: [Lot], positions: [Size]) -> Bool {
  lots.size == positions.size and every at, lot in lots {
    positions[at] < all.size
      and lot.stay() == all[positions[at]].stay()
      and lot.filling_since == all[positions[at]].filling_since
      and lot.gaps == all[positions[at]].gaps
      and every source in lot.sources {
        source.lot < at and all[positions[at]].draws_on(positions[source.lot])
      }
      and every from in 0..at {
        if all[positions[at]].draws_on(positions[from]) { lot.draws_on(from) }
      }
  }
}

spec fn is_spirit_left(lots: [Lot], is_left_out: [Bool], has_spirit: [Bool]) -> Bool {
  has_spirit.size <= lots.size == is_left_out.size and every at in 0..has_spirit.size {
    has_spirit[at]
      == (not is_left_out[at]
        and (lots[at].stay().is_start()
          or any source in lots[at].sources { source.lot < at and has_spirit[source.lot] }))
  }
}

pub spec fn are_ways_to_bottle(lots: [Lot], is_open: [Bool], has_way: [Bool]) -> Bool {
  lots.size > 0
    and lots.size == is_open.size == has_way.size
    and has_way[lots.size - 1]
    and every from in 0..lots.size - 1 {
      has_way[from] == (is_open[from] and is_drawn_on_a_way(lots, has_way, from, 0))
    }
}

pub spec fn is_drawn_on_a_way(lots: [Lot], has_way: [Bool], from: Int, first: Int) -> Bool {
  any into in max(first, 0)..min(lots.size, has_way.size) {
    has_way[into] and lots[into].draws_on(from)
  }
}

spec fn are_needed(lots: [Lot], has_spirit: [Bool], positions: [Size]) -> Bool {
  has_spirit.size == lots.size and positions.last() == lots.size - 1 and every at in positions {
    at < lots.size and has_spirit[at] and every source in lots[at].sources {
      source.lot < at and if has_spirit[source.lot] { positions.has(source.lot) }
    }
  }
}

pub proof fn Trail.has_only_its_lots(self) {
  claim every drop: [Stay] {
    if @has(drop) { is_made_of(drop, @lots) }
  } by {
    stays_are_lots(@lots, @lots.size - 1, drop)
  }
}

pub spec fn is_made_of(drop: [Stay], lots: [Lot]) -> Bool {
  drop.size > 0 and drop[0].is_start() and every stay in drop {
    any lot in lots { lot.stay() == stay }
  }
}

proof fn stays_are_lots(lots: [Lot], at: Int, drop: [Stay]) {
  decreases drop.size
  claim if holds(lots, at, drop) { is_made_of(drop, lots) }

  if came_from(lots, at, drop) is some(from) { stays_are_lots(lots, from, drop[..drop.size - 1]) }
}

pub proof fn Trail.has_all_its_lots(self) {
  claim every at in 0..@lots.size { @has_some_of(@lots[at].stay()) } by { @bottles_some_of(at) }
}

// Whether a drop in the bottle made this stay, and began with it if spirit starts there.
pub spec fn Trail.has_some_of(self, stay: Stay) -> Bool {
  any drop: [Stay] {
    @has(drop) and drop.has(stay) and if stay.is_start() { drop.first() == stay }
  }
}

proof fn Trail.bottles_some_of(self, at: Int) {
  require 0 <= at < @lots.size
  claim @has_some_of(@lots[at].stay())

  spec drop = @a_drop_in(at)
  @has_a_drop_in(at)
  @drop_is_bottled(at, drop)
}

pub spec fn Trail.a_drop_in(self, at: Int) -> [Stay] {
  decreases at

  lot = @lots.get(at) else return []
  if lot.stay().is_start() { [lot.stay()] } else { @a_drop_in(lot.sources[0].lot) + [lot.stay()] }
}

pub proof fn Trail.has_a_drop_in(self, at: Int) {
  require 0 <= at < @lots.size
  decreases at
  claim holds(@lots, at, @a_drop_in(at))

  lot = @lots[at]
  if not lot.stay().is_start() { @has_a_drop_in(lot.sources[0].lot) }
}

proof fn Trail.drop_is_bottled(self, at: Int, drop: [Stay]) {
  require holds(@lots, at, drop)
  decreases @lots.size - at
  claim any longer: [Stay] { @has(longer) and drop.is_prefix_of(longer) }

  if at < @lots.size - 1 and @lots.find_last_where(lot => lot.draws_on(at)) is some(into) {
    @drop_is_bottled(into, drop + [@lots[into].stay()])
  }
}

proof fn drop_is_left(lots: [Lot], is_left_out: [Bool], has_spirit: [Bool], at: Int, drop: [Stay]) {
  require has_spirit.size == lots.size and is_spirit_left(lots, is_left_out, has_spirit)
  decreases drop.size
  claim if holds(lots, at, drop) and avoids_lots(drop, lots, is_left_out) { has_spirit[at] }

  if came_from(lots, at, drop) is some(from) {
    drop_is_left(lots, is_left_out, has_spirit, from, drop[..drop.size - 1])
  }
}

proof fn cut_keeps_drops(
  cut: [Lot],
  all: [Lot],
  is_left_out: [Bool],
  has_spirit: [Bool],
  positions: [Size],
  at: Int,
  drop: [Stay],
) {
  require are_in_order(all) and are_rising(positions) and is_cut_from(cut, all, positions)
  require is_spirit_left(all, is_left_out, has_spirit) and are_needed(all, has_spirit, positions)
  require 0 <= at < cut.size
  decreases at
  claim holds(cut, at, drop)
    == (holds(all, positions[at], drop) and avoids_lots(drop, all, is_left_out))

  if drop.size > 1 and drop.last() == cut[at].stay() {
    earlier = drop[..drop.size - 1]
    prove avoids_lots(drop, all, is_left_out) == avoids_lots(earlier, all, is_left_out)
    if came_from(cut, at, drop) is some(from) {
      cut_keeps_drops(cut, all, is_left_out, has_spirit, positions, from, earlier)
    } else if came_from(all, positions[at], drop) is some(from) {
      drop_is_left(all, is_left_out, has_spirit, from, earlier)
    }
  }
}
