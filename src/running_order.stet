// Searches for a running order that keeps similar speeches apart without keeping the party waiting.
// It only proposes places. program.stet makes the timetable, so a bug here can make a program
// worse, but can't drop a guest, call them before they arrive or go against the host's wishes.
import random
import ./debut { max_guests }

// `similar` has the positions of the turns that this one should be kept apart from. `wished_place`
// sorts the turns that the host has placed in their segment, and is 0 for the others.
pub data Turn {
  segment: Int,
  wished_place: Int = 0,
  arrives_at: Moment,
  length: Duration,
  similar: List<Int>,
}

// The groups are in a fixed order, and a turn only moves within its own.
fn Turn.group(self) -> (Int, Int) { (@segment, @wished_place) }

// How bad an order is. Each field only matters if those before it are equal.
data Cost { side_by_side: Int, ends_at: Moment, one_apart: Int }
Cost is Ordered

type Goal = separate | lower_cost

// The search is counted in tries and not in time, so that the same turns always get the same order.
const tries_per_stage = 6_000

// Returns each turn's place in the program. The search isn't exhaustive, since the problem is as
// hard as finding a Hamiltonian path.
pub fn choose_places(turns: [Turn], starts_at: Moment) -> List<Int> {
  require turns.size <= max_guests
  proved require every turn in turns { are_positions(turn.similar, turns.size) }
  claim never panics
  claim terminates
  claim result.size == turns.size

  search = Search(turns, starts_at)

  // No order ends sooner than that of arrival.
  by_arrival = List
    .filled_by(turns.size, i => i)
    .sorted_by(i => (turns[i].group(), max(turns[i].arrives_at, starts_at)))
  var order = search.improve(by_arrival, :lower_cost)

  // The way to a better order may lead through ones that end later, so try again without regard to
  // the time.
  if search.cost(order).side_by_side > 0 {
    other = search.improve(search.improve(order, :separate), :lower_cost)
    if search.cost(other) < search.cost(order) { order = other }
  }

  var places = List.filled(turns.size, 0)
  for place, turn in order { places[turn] = place }
  places
}

spec fn are_positions(items: [Int], size: Int) -> Bool {
  every item in items { 0 <= item < size }
}

// `is_similar` has a row for each turn.
type Search { turns: [Turn], starts_at: Moment, is_similar: List<Bool> }
  claim @turns.size <= max_guests and @is_similar.size == @turns.size * @turns.size

fn Search.new(turns: [Turn], starts_at: Moment) -> Search {
  proved require turns.size <= max_guests
  proved require every turn in turns { are_positions(turn.similar, turns.size) }
  claim never panics
  claim result.turns.size == turns.size

  var is_similar = List.filled(turns.size * turns.size, false)
  for i, turn in turns {
    for other in turn.similar {
      // No move can part two turns that the host has placed, so don't spend tries on them.
      is_similar[i * turns.size + other] = turn.wished_place == 0 or turns[other].wished_place == 0
    }
  }

  Search { turns, starts_at, is_similar }
}

// Whether the turn at this place is similar to the one that's `distance` before it.
fn Search.echoes(self, order: [Int], place: Int, distance: Int) -> Bool {
  proved require are_positions(order, @turns.size) and 0 <= place < order.size and distance >= 0
  claim never panics
  claim if result { place >= distance }

  place >= distance and @is_similar[order[place] * @turns.size + order[place - distance]]
}

fn Search.cost(self, order: [Int]) -> Cost {
  proved require are_positions(order, @turns.size)
  claim never panics

  var cost = Cost { side_by_side: 0, ends_at: @starts_at, one_apart: 0 }
  for place, turn in order {
    cost.ends_at = max(cost.ends_at, @turns[turn].arrives_at) + @turns[turn].length
    if @echoes(order, place, 1) { cost.side_by_side += 1 }
    if @echoes(order, place, 2) { cost.one_apart += 1 }
  }

  cost
}

// The places of the turns that are within `distance` of a similar one.
fn Search.crowded_places(self, order: [Int], distance: Int) -> List<Int> {
  proved require are_positions(order, @turns.size) and distance >= 0
  claim never panics
  claim are_positions(result, order.size)

  var places = List<Int>()
  for place in 0..order.size {
    if @echoes(order, place, distance) { places.extend([place - distance, place]) }
  }

  places
}

// Makes random moves, and keeps each one that leaves the order no worse.
fn Search.improve(self, start: [Int], goal: Goal) -> List<Int> {
  proved require are_positions(start, @turns.size)
  claim never panics
  claim are_positions(result, @turns.size)

  var order = copy start, cost = @cost(start), rng = random.new(18)
  soonest_end = @cost(start.sorted_by(i => (@turns[i].group(), @turns[i].arrives_at))).ends_at
  ideal = Cost { side_by_side: 0, ends_at: soonest_end, one_apart: 0 }
  for _ in 0..tries_per_stage {
    if cost == ideal or (goal is :separate and cost.side_by_side == 0) { break }

    // Half of the moves begin where there's trouble, which chance would seldom hit in a long list.
    distance = if cost.side_by_side > 0 { 1 } else { 2 }
    trouble = if rng.chance(0.5) { rng.choice(@crowded_places(order, distance)) } else { none }
    moved = @with_move(order, trouble else rng.below(order.size), edit rng)
    moved_cost = @cost(moved)
    is_no_worse = match goal {
      :separate => moved_cost.side_by_side <= cost.side_by_side
      :lower_cost => moved_cost <= cost
    }

    if is_no_worse { (order, cost) = (moved, moved_cost) }
  }

  order
}

// Returns the order with the turn at `source` somewhere else in its group.
fn Search.with_move(self, order: [Int], source: Int, edit rng: random.Rng) -> List<Int> {
  proved require are_positions(order, @turns.size) and 0 <= source < order.size
  claim never panics
  claim result.size == order.size and are_positions(result, @turns.size)

  group = @turns[order[source]].group()
  first = order[..source].partition_point(turn => @turns[turn].group() < group)
  last = source + order[source + 1..].partition_point(turn => @turns[turn].group() <= group)
  target = rng.between(first, last)

  var moved = copy order
  match rng.below(3) {
    0 => moved.swap(source, target)
    1 => moved[min(source, target)..max(source, target) + 1].reverse()
    else => {
      turn = moved.remove(source)
      moved.insert(target, turn)
    }
  }

  moved
}
