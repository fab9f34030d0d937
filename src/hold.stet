// What one step does to the containers aboard.
import ./cargo { Stowage, Stowed }
import ./history { history_allows_all, is_left_by, loads_for, stops_start }
import ./plan { Names, Placement }
import ./refusal { Obstacle }
import ./stages { Action, Catalog }

// What a step leaves aboard, and what was aboard on the way if it unloads a list.
pub data Hold { aboard: List<Stowed>, partway: List<PartwayHold> = [] }

// A list's containers come off one at a time. This is the hold after one of them, other than the
// last.
pub data PartwayHold { last_off: Text, aboard: List<Stowed> }

pub fn starting_load(catalog: Catalog, placements: [Placement]) -> List<Stowed> {
  claim succeeds == history_allows_all(catalog, loads_for(placements))
  claim if succeeds { are_placed(catalog, placements, result) }
  claim if succeeds { is_left_by(loads_for(placements), result) }
  claim if fails Obstacle(obstacle) { stops_start(catalog, placements, obstacle) }

  var aboard = List<Stowed>()
  for at, placement in placements {
    invariant history_allows_all(catalog, loads_for(placements[..at]))
    invariant is_left_by(loads_for(placements[..at]), aboard)

    aboard = hold_after(catalog, aboard, :step(:load(placement))).aboard
  }

  aboard
}

// Loading into a position that's taken is carried out, so that inspection reports the overlap.
pub fn hold_after(catalog: Catalog, aboard: [Stowed], action: Action) -> Hold {
  claim succeeds == hold_allows(catalog, aboard, action)
  claim if succeeds { follows(catalog, aboard, action, result.aboard) }
  claim if succeeds { are_partway(aboard, action, result.partway) }
  claim if fails Obstacle(obstacle) { hold_blocks(catalog, aboard, action, obstacle) }

  match action {
    :step(:load(Placement { container: name, position: position_name })) => {
      container = catalog.containers.get(name) else fail Obstacle.unknown_container(name)
      position =
        catalog.positions.get(position_name) else fail Obstacle.unknown_position(position_name)
      if aboard.any(stowed => stowed.name == name) { fail Obstacle.already_aboard(name) }
      Hold { aboard: aboard + [Frozen.of(Stowage { name, container, position_name, position })] }
    }
    :step(:unload(removal)) => unload_in_turn(aboard, removal.names())
    :step(:fuel(_)) | :takeoff | :landing(_) => Hold { aboard }
  }
}

fn unload_in_turn(aboard: [Stowed], names: Names) -> Hold {
  claim succeeds == hold_allows_unloading(aboard, names)
  claim if succeeds { result.aboard == without(aboard, names) }
  claim if succeeds { are_partway_through(aboard, names, result.partway) }
  claim if fails Obstacle(obstacle) {
    obstacle is :not_aboard(missing) and is_first_missing(aboard, names, missing)
  }

  var left = copy aboard, partway = List<PartwayHold>()
  for at, name in names {
    invariant hold_allows_unloading(aboard, names[..at])
    invariant left == without(aboard, names[..at])

    // A hold is only kept once another container follows it off, so the last is never among them.
    invariant are_partway_through(aboard, names[..at], partway)

    if not left.any(stowed => stowed.name == name) { fail Obstacle.not_aboard(name) }
    proof one_more_off(aboard, names, at)
    rest = left.filter(stowed => stowed.name != name)
    if at > 0 {
      partway.push(PartwayHold { last_off: names[at - 1], aboard: left })
    }

    left = rest
  }

  Hold { aboard: left, partway }
}

// What follows is for claims. It goes by what's aboard, where history.stet goes by the steps alone.

// It's the named container in the named position, as their files describe them.
spec fn is_placed(catalog: Catalog, placement: Placement, stowed: Stowed) -> Bool {
  stowed.name == placement.container
    and stowed.position_name == placement.position
    and catalog.containers.get(placement.container) == stowed.container
    and catalog.positions.get(placement.position) == stowed.position
}

pub spec fn are_placed(catalog: Catalog, placements: [Placement], aboard: [Stowed]) -> Bool {
  aboard.size == placements.size
    and every i in 0..aboard.size { is_placed(catalog, placements[i], aboard[i]) }
}

pub spec fn hold_allows(catalog: Catalog, aboard: [Stowed], action: Action) -> Bool {
  match action {
    :step(:load(placement)) => catalog.containers.has(placement.container)
      and catalog.positions.has(placement.position)
      and every stowed in aboard { stowed.name != placement.container }
    :step(:unload(removal)) => hold_allows_unloading(aboard, removal.names())
    :step(:fuel(_)) | :takeoff | :landing(_) => true
  }
}

// Each is aboard, and is named only once.
spec fn hold_allows_unloading(aboard: [Stowed], names: [Text]) -> Bool {
  every at, name in names {
    not names[..at].has(name) and any stowed in aboard { stowed.name == name }
  }
}

// What the obstacle says about the step is true.
spec fn hold_blocks(
  catalog: Catalog,
  aboard: [Stowed],
  action: Action,
  obstacle: Obstacle,
) -> Bool {
  match obstacle {
    :unknown_container(name) => action is :step(:load(placement))
      and placement.container == name
      and not catalog.containers.has(name)
    :unknown_position(name) => action is :step(:load(placement))
      and placement.position == name
      and not catalog.positions.has(name)
    :already_aboard(name) => action is :step(:load(placement))
      and placement.container == name
      and any stowed in aboard { stowed.name == name }
    :not_aboard(name) =>
      action is :step(:unload(removal)) and is_first_missing(aboard, removal.names(), name)
    :bad_fuel(_) | :gained_fuel(_, _) => false
  }
}

spec fn is_first_missing(aboard: [Stowed], names: [Text], name: Text) -> Bool {
  any at, named in names {
    named == name
      and hold_allows_unloading(aboard, names[..at])
      and (names[..at].has(name) or every stowed in aboard { stowed.name != name })
  }
}

pub spec fn without(aboard: [Stowed], names: [Text]) -> [Stowed] {
  aboard.filter(stowed => not names.has(stowed.name))
}

proof fn one_more_off(aboard: [Stowed], names: [Text], at: Int) {
  require 0 <= at < names.size
  claim without(aboard, names[..at]).filter(stowed => stowed.name != names[at])
    == without(aboard, names[..at + 1])

  if aboard.size > 0 { one_more_off(aboard[..aboard.size - 1], names, at) }
}

// The step's containers have come or gone, and all the others are where they were.
pub spec fn follows(catalog: Catalog, earlier: [Stowed], action: Action, later: [Stowed]) -> Bool {
  match action {
    :step(:load(placement)) => later.size == earlier.size + 1
      and later[..earlier.size] == earlier
      and is_placed(catalog, placement, later[earlier.size])
    :step(:unload(removal)) => later == without(earlier, removal.names())
    :step(:fuel(_)) | :takeoff | :landing(_) => later == earlier
  }
}

// Only an unload has holds on the way.
pub spec fn are_partway(earlier: [Stowed], action: Action, holds: [PartwayHold]) -> Bool {
  :step(:unload(removal)) = action else return holds.is_empty()
  are_partway_through(earlier, removal.names(), holds)
}

// There's a hold after each of the containers but the last, in order, and no other.
spec fn are_partway_through(earlier: [Stowed], names: [Text], holds: [PartwayHold]) -> Bool {
  holds.size == max(names.size - 1, 0) and every at, hold in holds {
    hold.last_off == names[at] and hold.aboard == without(earlier, names[..at + 1])
  }
}
