// With only three jobs, random steps often name the same one.
type Post = shelter | raid | crew
type Step = assign(Post, u8) | dismiss(Post) | lose_one(Post) | hatch(u8)

table job_of(post: Post) -> Job {
  :shelter => :shelter
  :raid    => :raid(5)
  :crew    => :crew(5)
}

// The model is a list with an entry for each ant, which is none if it's resting.
test "the counts agree with a roll call of the ants" (steps: List<Step>) {
  var colony = Colony.new(100), roll = List<Post?>()
  roll.grow_by(100, none)
  for step in steps {
    match step {
      :assign(post, ants) => if ants > roll.count(ant => ant is none or ant == post) {
        expect colony.assign(job_of(post), ants) fails TooFewAnts { .. }
      } else {
        colony.assign(job_of(post), ants)
        send_to_rest(edit roll, post)
        for _ in 0..ants { roll[roll.find(none) else panic("counted above")] = post }
      }
      :dismiss(post) => {
        colony.dismiss(job_of(post))
        send_to_rest(edit roll, post)
      }
      :lose_one(post) => if roll.find(post) is some(at) {
        colony.dismiss(job_of(post), dead: 1)
        _ = roll.remove(at)
        send_to_rest(edit roll, post)
      }
      :hatch(workers) => {
        colony.hatch(workers)
        roll.grow_by(workers, none)
      }
    }

    expect colony.size == roll.size
    expect colony.resting == roll.count(ant => ant is none)
    for post in Post.all {
      expect colony.ants(job_of(post)) == roll.count(ant => ant == post)
    }

    expect colony.crews().has(5) == roll.has(Post.crew)
    expect colony.raids().has(5) == roll.has(Post.raid)
  }
}

fn send_to_rest(edit roll: List<Post?>, post: Post) {
  for edit ant in roll {
    if ant == post { ant = none }
  }
}
