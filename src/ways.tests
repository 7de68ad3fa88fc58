import random
import ./generate
import ./sketch { at, sketch }

test "the way goes around a stream until it's bridged" {
  forest = sketch([".~.", ".+."])
  var colony = Colony.new(1000)
  around = quickest(at("A1"), forest, colony)
  expect around.trail(at("C1")) == [at("C2"), at("B2"), at("A2"), at("A1")]
  expect around.cost(at("C1")) == 60

  colony.assign(:crew(at("B1")), 400)
  expect quickest(at("A1"), forest, colony).trail(at("C1")) == [at("B1"), at("A1")]
}

// The model keeps trying every step until none of them makes a way cheaper.
test "every square that can be reached is, at the least cost" (seed: u32) {
  var rng = random.new(seed)
  found = quickest(generate.first_home, generate.forest_from(edit rng), Colony.new(0))

  var least: [Size?; cell_count] = [none; cell_count], has_changed = true
  least[generate.first_home] = 0
  while has_changed {
    has_changed = false
    for from in 0..cell_count {
      (some(cost), some(toll)) = (least[from], found.tolls[from]) else continue
      for to in [from - 24, from - 1, from + 1, from + 24] {
        if not 0 <= to < cell_count or (to / 24 != from / 24 and to % 24 != from % 24) { continue }
        if least[to] is some(known) and known <= cost + toll { continue }
        least[to] = cost + toll
        has_changed = true
      }
    }
  }

  expect found.costs == least
}
