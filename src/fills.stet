// Finds the fill behind spirit that's blamed for its age, origin or distillery.
import ./blame { Blame }
import ./faults { Reason }
import ./trail { Origin, Trail }
import ./upstream

// What a reason says of the new make that it blames.
type Kind = any_make | origin(Origin) | distillery(Text)

// For each blame, the position of the first fill whose spirit is laid to its filling and fits its
// reason. There's none for other faults, or for a tank, which is only ever named for its own fill.
pub fn behind(trail: Trail, blames: [Blame]) -> List<Size?> {
  var blames_by_kind = Map<Kind, List<Size>>()
  for at, blame in blames {
    if trail.lots[blame.first_lot].is_cask() and kind_blamed(blame.reason) is some(kind) {
      blames_by_kind.get_or_insert(kind, []).push(at)
    }
  }

  var found = List<Size?>.filled(blames.size, none)
  if blames_by_kind.is_empty() { return found }

  for kind, fills in fills_by_kind(trail) {
    of_kind = blames_by_kind.get(kind) else continue
    first = first_fills(trail, of_kind.flat_map(at => blames[at].lots), fills)
    for at in of_kind {
      found[at] = blames[at].lots.filter_map(lot => first.get(lot)).min()
    }
  }

  found
}

fn kind_blamed(reason: Reason) -> Kind? {
  match reason {
    :too_young(_) => :any_make
    :wrong_origin(origin) => :origin(origin)
    :other_distillery(found, _) => :distillery(found)
    :gap(_) | :wrong_wood(_) | :no_first_wood | :short_finish(_) => none
    :other_cask(_, _) | :refilled | :topped_up => none
  }
}

// The positions of the fills of each kind, in order.
fn fills_by_kind(trail: Trail) -> Map<Kind, List<Size>> {
  var fills = Map<Kind, List<Size>>()
  for at, lot in trail.lots {
    origin = lot.new_make?.origin else continue
    fills.get_or_insert(:any_make, []).push(at)
    fills.get_or_insert(:origin(origin), []).push(at)
    fills.get_or_insert(:distillery(origin.distillery), []).push(at)
  }

  fills
}

// For each of these casks, and each tank on the way to them, the first of these fills whose spirit
// got there without having been in a cask.
fn first_fills(trail: Trail, casks: [Size], fills: [Size]) -> Map<Size, Size> {
  // There's a search for each kind, so it doesn't go back past the first of the fills.
  earliest = trail.lots[fills[0]].step
  on_the_way =
    upstream.lots_behind(trail.lots, casks, lot => lot.step >= earliest and not lot.is_cask())

  var first = Map.of(fills, at => (at, at))
  for at in on_the_way {
    for source in trail.lots[at].sources {
      if not trail.lots[source.lot].is_cask() and first.get(source.lot) is some(fill) {
        first[at] = min(fill, first.get(at) else fill)
      }
    }
  }

  first
}
