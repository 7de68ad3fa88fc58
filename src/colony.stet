// The colony's workers, and the job that each one has. Only this module can change the counts.
part proofs/colony

import ./grid { Cell, cell_count, cells_where }

pub type Job =
  | shelter
  | raid(Cell)
  | crew(Cell)  // A bridge, a ramp or a wall, depending on what's on that square.

pub type TooFewAnts { pub available: Int }

// An ant with no other job is resting.
pub type Colony {
  pub readonly size: Size,
  pub readonly resting: Size,
  pub readonly jobs: Map<Job, Size>,
}
  // The jobs add up to the colony.
  claim @size == @resting + @jobs.values().sum()
  // So do the shelter and the ants on each square, which is how the reports count them.
  claim @size == @resting + (@jobs.get(:shelter) else 0) + afield(@jobs, cell_count)
  // A job that has no ants isn't listed.
  claim every _, ants in @jobs { ants > 0 }

// How many ants are in crews or raids on the first so many squares.
pub spec fn afield(jobs: Map<Job, Size>, squares: Int) -> Int {
  range_list(0, squares).sum(cell => on_square(jobs, cell))
}

spec fn on_square(jobs: Map<Job, Size>, cell: Int) -> Int {
  if 0 <= cell < cell_count {
    (jobs.get(:crew(cell)) else 0) + (jobs.get(:raid(cell)) else 0)
  } else {
    0
  }
}

pub fn Colony.new(size: Size) -> Colony {
  claim result.size == size and result.resting == size

  Colony { size, resting: size, jobs: Map() }
}

pub fn Colony.ants(self, job: Job) -> Size { @jobs.get(job) else 0 }

// Sets how many ants have a job. The difference comes from the resting ants, or goes back to them.
pub fn Colony.assign(edit self, job: Job, ants: Size) {
  claim fails == (ants > old @resting + (old self).ants(job))
  claim if fails { identical(self, old self) } else { @ants(job) == ants }
  claim every other: Job { other == job or @ants(other) == (old self).ants(other) }
  claim @size == old @size

  available = @resting + @ants(job)
  if ants > available { fail TooFewAnts { available } }
  @resting = available - ants
  if ants == 0 { _ = @jobs.swap_remove(job) } else { @jobs[job] = ants }
  proof one_job_changes(old @jobs, @jobs, job, cell_count)
}

// Ends a job. The ants that survived it go back to rest.
pub fn Colony.dismiss(edit self, job: Job, dead: Size = 0) {
  require dead <= @ants(job)
  claim @ants(job) == 0
  claim every other: Job { other == job or @ants(other) == (old self).ants(other) }
  claim @size == old @size - dead

  @resting += @ants(job) - dead
  @size -= dead
  _ = @jobs.swap_remove(job)
  proof one_job_changes(old @jobs, @jobs, job, cell_count)
}

pub fn Colony.recall_all(edit self) {
  claim @size == old @size and @resting == @size
  claim every job: Job { @ants(job) == 0 }

  @jobs.clear()
  @resting = @size
}

pub fn Colony.hatch(edit self, workers: Size) {
  claim @size == old @size + workers
  claim identical(@jobs, old @jobs)

  @size += workers
  @resting += workers
}

// Returns the squares that have a crew, in reading order.
pub fn Colony.crews(self) -> List<Cell> {
  claim every cell: Cell { result.has(cell) == (@ants(:crew(cell)) > 0) }

  cells_where(cell => @ants(:crew(cell)) > 0)
}

// Returns the raids' targets, in reading order.
pub fn Colony.raids(self) -> List<Cell> {
  claim every cell: Cell { result.has(cell) == (@ants(:raid(cell)) > 0) }

  cells_where(cell => @ants(:raid(cell)) > 0)
}
