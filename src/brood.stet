// The colony's young, and the food that's kept for them.
part proofs/brood

pub const nights_to_grow = 12
pub const hungry_nights_to_move = 3
pub const fewest_to_lay = 3  // With fewer workers, the next brood has no larvae.

pub type Brood {
  pub readonly larvae: Size,
  pub readonly age: Size = 0,  // In nights.
  pub readonly larder: Size = 0,
  pub readonly hungry_nights: Size = 0,  // Since the colony last moved.
}

pub data Night {
  appetite: Size,
  eaten: Size,
  spoiled: Size,
  starved: Size,
  chilled: Size,
  hatched: Size?,  // The new workers, on the night that a brood is grown.
}

pub fn Brood.new(workers: Size) -> Brood { Brood { larvae: eggs_for(workers) } }

fn eggs_for(workers: Size) -> Size { workers * 2 / 5 }

// Larvae eat more as they grow: about twice as much on their last night as on their first.
pub fn Brood.appetite(self) -> Size { (@larvae * (10 + @age)).ceil_div(100) }

// Returns how much the brood would lack tonight, if this much food came home.
pub fn Brood.shortfall(self, food: Size) -> Size { max(@appetite() - @larder - food, 0) }

pub fn Brood.shelter_needed(self) -> Size { @larvae * 3 / 4 }

pub fn Brood.forces_move(self) -> Bool { @hungry_nights >= hungry_nights_to_move }

// A move quiets the brood.
pub fn Brood.settle(edit self) { @hungry_nights = 0 }

// Feeds the larvae. If they're grown they become workers, and the queen lays the next brood.
pub fn Brood.pass_night(edit self, food: Size, shelter: Size, workers: Size) -> Night {
  // All food is eaten, spoils or is kept, and the brood never goes hungry while there's some left.
  claim old @larder + food == result.eaten + result.spoiled + @larder
  claim result.eaten == min(old @larder + food, (old self).appetite())
  claim @hungry_nights == old @hungry_nights + if result.eaten < result.appetite { 1 } else { 0 }

  // Every larva is accounted for, and none dies if it's fed and sheltered.
  claim old @larvae == result.starved + result.chilled + (result.hatched else @larvae)
  claim if result.eaten == result.appetite { result.starved == 0 }
  claim if shelter >= (old self).shelter_needed() { result.chilled == 0 }

  // Whatever it's given, it's only one night nearer to a move.
  claim every nights: Size {
    if (old self).holds_out(workers, nights + 1) {
      @holds_out(workers + (result.hatched else 0), nights)
    }
  } by {
    if old @larder >= (old self).appetite() {
      lasts_longer(
        @stores(workers + (result.hatched else 0)),
        after_a_meal((old self).stores(workers)),
        nights,
      )
    }
  }

  // And a warm night with no food is the worst that it can have.
  claim if food == 0 and shelter >= (old self).shelter_needed() and workers >= fewest_to_lay {
    every nights: Size {
      if @holds_out(workers + (result.hatched else 0), nights) {
        (old self).holds_out(workers, nights + 1)
      }
    }
  }

  appetite = @appetite()
  eaten = min(@larder + food, appetite)
  left_over = @larder + food - eaten
  spoiled = left_over.ceil_div(3)
  @larder = left_over - spoiled
  if eaten < appetite { @hungry_nights += 1 }

  starved = losses(@larvae / 4, given: eaten, needed: appetite)
  chilled = losses(@larvae / 10, given: shelter, needed: @shelter_needed())
  @larvae -= starved + chilled
  @age += 1

  var hatched: Size? = none
  if @age == nights_to_grow {
    hatched = @larvae
    @larvae = eggs_for(workers + @larvae)
    @age = 0
  }

  Night { appetite, eaten, spoiled, starved, chilled, hatched }
}

// Deaths are in proportion to what's lacking, and reach `worst` when nothing is given.
fn losses(worst: Size, given: Size, needed: Size) -> Size {
  if given >= needed { 0 } else { worst * (needed - given) / needed }
}

// Returns after how many more nights the brood will force a move, if it's sheltered and gets `food`
// each day. Returns none if that would take more than `limit` nights.
pub fn Brood.nights_until_move(self, food: Size, workers: Size, limit: Size) -> Size? {
  // With no food, this is the soonest that a move can come.
  claim if food == 0 and workers >= fewest_to_lay {
    every nights in 0..(result else (limit + 1)) { @holds_out(workers, nights) }
  }

  var future = copy self, future_workers = workers
  for nights in 0..limit + 1 {
    invariant future_workers >= workers
    invariant if food == 0 and workers >= fewest_to_lay {
      (every past in 0..nights { @holds_out(workers, past) }) and every more: Int {
        if 0 <= more <= limit - nights and future.holds_out(future_workers, more) {
          @holds_out(workers, nights + more)
        }
      }
    }

    if future.forces_move() { return nights }
    future_workers += future.pass_night(food, future.shelter_needed(), future_workers).hatched
      else 0
  }

  none
}

// The brood won't force a move now or in the next so many nights, even if no more food comes.
pub spec fn Brood.holds_out(self, workers: Int, nights: Int) -> Bool {
  claim if result and nights >= 0 { not @forces_move() }

  lasts(@stores(workers), nights)
}

spec data Stores { larvae: Int, age: Int, larder: Int, hungry_nights: Int, workers: Int }

spec fn Brood.stores(self, workers: Int) -> Stores {
  Stores { larvae: @larvae, age: @age, larder: @larder, hungry_nights: @hungry_nights, workers }
}

// Once the larder falls short, every night may be a hungry one.
spec fn lasts(stores: Stores, nights: Int) -> Bool {
  decreases max(nights, 0)
  claim if result and nights >= 0 { stores.hungry_nights < 3 }

  stores.hungry_nights + nights < 3
    or (nights > 0 and stores.larder >= eats(stores) and lasts(after_a_meal(stores), nights - 1))
}

spec fn eats(stores: Stores) -> Int { (stores.larvae * (10 + stores.age)).ceil_div(100) }

spec fn after_a_meal(stores: Stores) -> Stores {
  larder = (stores.larder - eats(stores)) * 2 / 3
  if stores.age != 11 { return Stores { ..stores, larder, age: stores.age + 1 } }
  workers = stores.workers + stores.larvae
  Stores { ..stores, larder, age: 0, workers, larvae: workers * 2 / 5 }
}
