// The rules that the day's traffic is proved to keep. None of this is built into the program.
part of traffic

pub spec fn keeps_the_rules(columns: [Column], forest: Forest, colony: Colony, home: Cell) -> Bool {
  // Every trail is unbroken, and crosses a stream only where enough ants hold it.
  columns.all(column => leads(forest, colony, column.target, column.trail, home))
    // Even on the strongest scent, a square takes six minutes.
    and columns.all(column => column.minutes >= 6 * column.trail.size)
    // Each raider either gets through or is stuck, and nobody else goes out.
    and (every target: Cell { sent_to(columns, target) == colony.ants(:raid(target)) })
    // No more ants get through a narrow place than it has room for.
    and every cell: Cell {
      if roads.room_at(forest, colony, cell) is some(most) { crossing(columns, cell) <= most }
    }
}

// When a column jams, every way that still had room was more than an hour longer.
pub spec fn jam_only_if_they_must(
  columns: [Column],
  forest: Forest,
  colony: Colony,
  home: Cell,
) -> Bool {
  last = columns.last() else return true
  earlier = columns[..columns.size - 1]
  jam_only_if_they_must(earlier, forest, colony, home) and every other: Route {
    if last.stuck > 0
        and leads(forest, colony, last.target, other.trail, home)
        and has_room(other.trail, earlier, forest, colony) {
      minutes_along(other.trail, earlier, forest, colony) > last.minutes + 60
    }
  }
}

spec fn has_room(trail: [Cell], earlier: [Column], forest: Forest, colony: Colony) -> Bool {
  every cell in trail {
    if roads.room_at(forest, colony, cell) is some(most) { crossing(earlier, cell) < most }
  }
}

// Scent saves up to 40% of a square's minutes, and each 20 ants add a hundredth of full scent.
spec fn minutes_along(trail: [Cell], earlier: [Column], forest: Forest, colony: Colony) -> Int {
  trail.sum(cell => {
    plain = roads.minutes_at(forest, colony, cell)
    scent = min(forest.tiles[cell].scent + crossing(earlier, cell) / 20, 100)
    plain - plain * scent * 40 / 10_000
  })
}

pub spec fn sent_to(columns: [Column], target: Cell) -> Int {
  columns.sum(column => if column.target == target { column.through + column.stuck } else { 0 })
}

spec fn crossing(columns: [Column], cell: Cell) -> Int {
  columns.sum(column => if column.trail.has(cell) { column.through } else { 0 })
}
