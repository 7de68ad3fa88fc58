// Lemmas on how long a brood can hold out.
part of brood

// A brood holds out at least as long with fewer mouths, more stored food or fewer hungry nights.
pub proof fn is_no_worse(better: Brood, its_workers: Size, worse: Brood, workers: Size) {
  require better.age == worse.age and better.larvae <= worse.larvae and its_workers <= workers
  require better.larder >= worse.larder and better.hungry_nights <= worse.hungry_nights
  claim every nights: Int {
    if worse.holds_out(workers, nights) { better.holds_out(its_workers, nights) }
  }

  prove every nights: Int {
    if worse.holds_out(workers, nights) { better.holds_out(its_workers, nights) }
  } by {
    lasts_longer(better.stores(its_workers), worse.stores(workers), nights)
  }
}

proof fn lasts_longer(better: Stores, worse: Stores, nights: Int) {
  require is_better(better, worse)
  decreases max(nights, 0)
  claim if lasts(worse, nights) { lasts(better, nights) }

  if nights > 0 and worse.larder >= eats(worse) {
    lasts_longer(after_a_meal(better), after_a_meal(worse), nights - 1)
  }
}

spec fn is_better(better: Stores, worse: Stores) -> Bool {
  0 <= better.age == worse.age
    and 0 <= better.larvae <= worse.larvae
    and 0 <= better.workers <= worse.workers
    and better.larder >= worse.larder
    and better.hungry_nights <= worse.hungry_nights
}
