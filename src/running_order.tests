const start = Moment.epoch()

// Makes turns of a minute each, from their segments and how many minutes late they are.
fn turns_of(guests: [(Int, Int)], are_similar: fn(Int, Int) -> Bool) -> List<Turn> {
  everyone = List.filled_by(guests.size, i => i)
  List.filled_by(guests.size, i => Turn {
    segment: guests[i].0,
    arrives_at: start + 1m * guests[i].1,
    length: 1m,
    similar: everyone.filter(j => i != j and are_similar(min(i, j), max(i, j))),
  })
}

fn order_of(turns: [Turn]) -> List<Int> {
  places = choose_places(turns, start)
  List.filled_by(turns.size, i => i).sorted_by(i => places[i])
}

fn neighbors_alike(turns: [Turn], order: [Int]) -> Int {
  var count = 0
  for place in 1..order.size {
    if turns[order[place]].similar.has(order[place - 1]) { count += 1 }
  }

  count
}

expect order_of([]).is_empty()

test "with nothing to keep apart, only those who are late lose their place" {
  turns = turns_of([(1, 0), (0, 5), (0, -10), (0, -30), (1, -5)], (_, _) => false)
  expect order_of(turns) == [2, 3, 1, 0, 4]
}

test "the party waits for a late guest if that separates two similar speeches" {
  expect order_of(turns_of([(0, 0), (0, 0), (0, 5)], (a, b) => (a, b) == (0, 1)))[1] == 2
}

test "similar speeches get two turns between them where that's free" {
  order = order_of(turns_of(List.filled(4, (0, 0)), (a, b) => (a, b) == (0, 1)))
  expect [order[0], order[3]].sorted() == [0, 1]
}

test "speeches are kept apart from one segment to the next" {
  turns = turns_of([(0, 0), (0, 0), (1, 0), (1, 0)], (a, b) => (a, b) != (0, 3) and a < 2 <= b)
  expect order_of(turns) == [1, 0, 3, 2]
}

test "when half of a segment tells one story, they alternate with the others" {
  size = each(18, 19, 200)
  turns = turns_of(List.filled(size, (0, 0)), (_, b) => b < size.ceil_div(2))
  expect neighbors_alike(turns, order_of(turns)) == 0
}

test "eighteen speeches of which most are alike are still separated" {
  var rng = random.new(u64(each(0..20))), hidden = List.filled_by(18, i => i)
  rng.shuffle(edit hidden)
  alike = List.filled_by(18 * 18, _ => rng.chance(0.7))
  guests = List.filled_by(18, _ => (0, rng.between(-10, 10)))
  turns = turns_of(guests, (a, b) => (hidden[a] - hidden[b]).abs() != 1 and alike[a * 18 + b])
  expect neighbors_alike(turns, order_of(turns)) == 0
}

// Tries every order that begins with `done`, and returns the fewest similar neighbors.
fn fewest_neighbors_alike(turns: [Turn], done: List<Int>) -> Int {
  left = List.filled_by(turns.size, i => i).filter(i => not done.has(i))
  segment = left.map(i => turns[i].segment).min() else return neighbors_alike(turns, done)
  left
      .filter(i => turns[i].segment == segment)
      .map(i => fewest_neighbors_alike(turns, done + [i]))
      .min()
    else panic("the segment has a turn")
}

test "a small program has as few similar neighbors as any order could" {
  set_time_limit(120s)
  var rng = random.new(u64(each(0..100)))
  size = rng.between(2, 7)
  guests = List.filled_by(size, _ => (rng.below(2), rng.between(-3, 6)))
  alike = List.filled_by(size * size, _ => rng.chance(0.45))
  turns = turns_of(guests, (a, b) => alike[a * size + b])
  order = order_of(turns)
  expect order.map(i => turns[i].segment).is_sorted()
  expect neighbors_alike(turns, order) == fewest_neighbors_alike(turns, [])
}

fn placed(turns: [Turn], wished_place: fn(Int) -> Int) -> List<Turn> {
  List.filled_by(turns.size, i => Turn { ..turns[i], wished_place: wished_place(i) })
}

test "similar speeches that the host put side by side don't stop the others from alternating" {
  turns = turns_of(List.filled(200, (0, 0)), (_, b) => b < 150)
  wished = placed(turns, i => if i < 100 { i - 100 } else { 0 })
  expect neighbors_alike(wished, order_of(wished)) == 99
}
