// A lemma on counting the ants square by square.
part of colony

proof fn one_job_changes(before: Map<Job, Size>, after: Map<Job, Size>, job: Job, squares: Int) {
  require 0 <= squares <= cell_count
  require every other: Job {
    other == job or (after.get(other) else 0) == (before.get(other) else 0)
  }

  decreases squares
  claim afield(after, squares) - afield(before, squares) == match job {
    :crew(cell) | :raid(cell) => if cell < squares {
      (after.get(job) else 0) - (before.get(job) else 0)
    } else {
      0
    }
    :shelter => 0
  }

  if squares > 0 { one_job_changes(before, after, job, squares - 1) }
}
