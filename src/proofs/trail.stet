// Shows that cutting a trail from a longer list of lots keeps what it should.
part of trail

pub spec fn is_drawn_on(lots: [Lot], from: Int) -> Bool {
  any into in from + 1..lots.size { into >= 0 and lots[into].draws_on(from) }
}

pub spec fn are_rising(positions: [Size]) -> Bool {
  every later in 0..positions.size {
    every earlier in 0..later { positions[earlier] < positions[later] }
  }
}

// Whether the last of the lots at these positions could be a bottle, and each other is a source of
// a later one.
pub spec fn lead_to_a_bottle(all: [Lot], positions: [Size]) -> Bool {
  positions.size > 0
    and are_rising(positions)
    and every at in positions { at < all.size }
    and all[positions[positions.size - 1]].vessel is :tank
    and every from in 0..positions.size - 1 {
      any into in from + 1..positions.size { all[positions[into]].draws_on(positions[from]) }
    }
}

pub spec fn is_cut_from(lots: [Lot], all: [Lot], positions: [Size]) -> Bool {
  lots.size == positions.size and every at, lot in lots {
    positions[at] < all.size
      and lot.stay() == all[positions[at]].stay()
      and every source in lot.sources {
        source.lot < at and all[positions[at]].draws_on(positions[source.lot])
      }
      and every from in 0..at {
        if all[positions[at]].draws_on(positions[from]) { lot.draws_on(from) }
      }
  }
}

spec fn is_spirit_left(lots: [Lot], is_left_out: [Bool], has_spirit: [Bool]) -> Bool {
  has_spirit.size <= lots.size == is_left_out.size and every at in 0..has_spirit.size {
    has_spirit[at]
      == (not is_left_out[at]
        and (lots[at].stay().is_start()
          or any source in lots[at].sources { source.lot < at and has_spirit[source.lot] }))
  }
}

pub spec fn are_ways_to_bottle(lots: [Lot], is_open: [Bool], has_way: [Bool]) -> Bool {
  lots.size > 0
    and lots.size == is_open.size == has_way.size
    and has_way[lots.size - 1]
    and every from in 0..lots.size - 1 {
      has_way[from] == (is_open[from] and is_drawn_on_a_way(lots, has_way, from, 0))
    }
}

pub spec fn is_drawn_on_a_way(lots: [Lot], has_way: [Bool], from: Int, first: Int) -> Bool {
  any into in max(first, 0)..min(lots.size, has_way.size) {
    has_way[into] and lots[into].draws_on(from)
  }
}

spec fn are_needed(lots: [Lot], has_spirit: [Bool], positions: [Size]) -> Bool {
  has_spirit.size == lots.size and positions.last() == lots.size - 1 and every at in positions {
    at < lots.size and has_spirit[at] and every source in lots[at].sources {
      source.lot < at and if has_spirit[source.lot] { positions.has(source.lot) }
    }
  }
}

pub proof fn Trail.drop_goes_on(self, from: Int, into: Int, drop: [Stay]) {
  require 0 <= into < @lots.size and @lots[into].draws_on(from) and holds(@lots, from, drop)

  spec longer = drop + [@lots[into].stay()]
  claim holds(@lots, into, longer) and came_from(@lots, into, longer) == from
  claim longer[..longer.size - 1] == drop
}
