// Finds the fill behind spirit that's blamed for its age, origin or distillery.
import ./faults { Fault, Reason }
import ./trail { Lot, Origin, Trail }
import ./upstream

// What a reason says of the new make that it blames.
type Kind = any_make | origin(Origin) | distillery(Text)

// For each filling of a cask that has such a fault, the position of the first fill whose spirit is
// laid to it and fits the reason that's shown. A tank is only ever named for its own fill.
pub fn behind(trail: Trail, found: [Fault], shown: Map<Size, Reason>) -> Map<Size, Size> {
  var blamed = Map<Kind, List<Size>>()
  for fault in found {
    lot = trail.lots[fault.lot]
    if lot.is_cask() and kind_blamed(fault.reason, shown[lot.filling]) is some(kind) {
      blamed.get_or_insert(kind, []).push(fault.lot)
    }
  }

  var by_filling = Map<Size, Size>()
  if blamed.is_empty() { return by_filling }

  for kind, fills in fills_by_kind(trail) {
    casks = blamed.get(kind) else continue
    first = first_fills(trail, casks, fills)
    for at in casks {
      fill = first.get(at) else continue
      edit earliest = by_filling.get_or_insert(trail.lots[at].filling, fill)
      earliest = min(earliest, fill)
    }
  }

  by_filling
}

// All the new make that enters a lot ages alike, so it has the age shown if the lot's fault does.
// But it may be of several origins, and its fault gives just one.
fn kind_blamed(reason: Reason, shown: Reason) -> Kind? {
  match shown {
    :too_young(_) => if reason == shown { :any_make } else { none }
    :wrong_origin(origin) => :origin(origin)
    :other_distillery(found, _) => :distillery(found)
    :gap(_) | :wrong_wood(_) | :no_first_wood | :short_finish(_) => none
    :other_cask(_, _) | :refilled | :topped_up => none
  }
}

// The positions of the fills of each kind, in order.
fn fills_by_kind(trail: Trail) -> Map<Kind, List<Size>> {
  var fills = Map<Kind, List<Size>>()
  for at, lot in trail.lots {
    origin = lot.new_make?.origin else continue
    fills.get_or_insert(:any_make, []).push(at)
    fills.get_or_insert(:origin(origin), []).push(at)
    fills.get_or_insert(:distillery(origin.distillery), []).push(at)
  }

  fills
}

// For each of these casks, and each tank on the way to them, the first of these fills whose spirit
// got there without having been in a cask.
fn first_fills(trail: Trail, casks: [Size], fills: [Size]) -> Map<Size, Size> {
  // There's a search for each kind, so it doesn't go back past the first of the fills.
  earliest = trail.lots[fills[0]].step
  on_the_way =
    upstream.lots_behind(trail.lots, casks, lot => lot.step >= earliest and not lot.is_cask())

  var first = Map.of(fills, at => (at, at))
  for at in on_the_way {
    for source in trail.lots[at].sources {
      if not trail.lots[source.lot].is_cask() and first.get(source.lot) is some(fill) {
        first[at] = min(fill, first.get(at) else fill)
      }
    }
  }

  first
}
