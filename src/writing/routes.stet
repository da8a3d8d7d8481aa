// Turns a graph with labeled edges into one label, for all the routes from its start to its end.
//
// It takes out one stop after another, and joins each way in to each way out. That repeats some
// labels, so the stops that repeat the least go first.

import ../automata/budget { Budget }
import ../automata/costs
import ../automata/states { Amount, plenty }
import ./labels { Label }

// The label on the way to each of the next stops, by its id.
pub type Ways = Map<Size, Label>

pub data Stop { id: Size, ways: Ways }

pub fn add_way(edit ways: Ways, to: Size, take label: Label) {
  ways[to] = if ways.get(to) is some(known) { labels.any_of([known, label]) } else { label }
}

// Each stop is listed after those that it leads to. The end isn't listed, and nor is the start,
// which has these ways. The result is the ways from the start once only the end is left.
pub fn shortened(take start: Ways, take stops: List<Stop>, edit budget: Budget) -> Ways {
  var allowed: Amount = 0
  while not stops.is_empty() {
    decreases budget.steps

    budget.spend(costs.stop_in_round * stops.size)
    arrivals = arrivals_at(start, stops, edit budget)
    var removed = Map<Size, Ways>(), kept = List<Stop>()
    for stop in take stops {
      ways = bypassing(removed, take stop.ways, edit budget)
      if repeated_size(arrivals.get(stop.id) else Traffic {}, traffic_of(ways)) <= allowed {
        removed[stop.id] = ways
      } else {
        kept.push(Stop { id: stop.id, ways })
      }
    }

    start = bypassing(removed, start, edit budget)
    stops = kept

    // Taking stops out can make others free, so a large graph is the only one that's hurried.
    if removed.size <= stops.size / 100 { allowed = min(2 * allowed + 1, plenty) }
  }

  start
}

// Some ways into a stop or out of it, and the size of their labels.
type Traffic { ways: Amount = 0, size: Amount = 0 }

fn Traffic.add(edit self, label: Label) {
  @ways = min(@ways + 1, plenty)
  @size = min(@size + label.size, plenty)
}

fn traffic_of(ways: Ways) -> Traffic {
  var traffic = Traffic {}
  for _, label in ways { traffic.add(label) }

  traffic
}

fn arrivals_at(start: Ways, stops: [Stop], edit budget: Budget) -> Map<Size, Traffic> {
  var arrivals = Map<Size, Traffic>()
  for to, label in start { arrivals.get_or_insert(to, Traffic {}).add(label) }

  for stop in stops {
    budget.spend(costs.way_in_round * stop.ways.size)
    for to, label in stop.ways { arrivals.get_or_insert(to, Traffic {}).add(label) }
  }

  arrivals
}

// How many bytes it would add to take a stop out.
fn repeated_size(arriving: Traffic, leaving: Traffic) -> i128 {
  i128(arriving.size) * (leaving.ways - 1) + i128(leaving.size) * (arriving.ways - 1)
}

// Replaces each way to a removed stop with the ways through it.
fn bypassing(removed: Map<Size, Ways>, take ways: Ways, edit budget: Budget) -> Ways {
  if not ways.any((to, _) => removed.has(to)) { return ways }

  var direct = Ways()
  for to, label in ways {
    if removed.get(to) is some(onward) {
      budget.spend(costs.bypass * onward.size)
      for next, rest in onward { add_way(edit direct, next, labels.product(label, rest)) }
    } else {
      add_way(edit direct, to, label)
    }
  }

  direct
}
