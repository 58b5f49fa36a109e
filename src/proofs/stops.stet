part of stops

// A shorter way to a place on the key, or on from it, would join the rest of the key and beat it.
proof fn splits_the_key(solved: Puzzle, done: Int) {
  spec (plan, key) = (solved.plan, solved.key)
  spec pose = pose_after(plan.start, key, done)

  require 0 <= done <= key.size

  claim is_fewest_to(plan, pose, done), is_fewest_out(plan, pose, key.size - done)

  puzzle.key_can_be_followed(solved)
  prove leads_to(plan, pose, key[..done])
  prove is_steered_out(plan, pose, key[done..])
  prove every route: List<Step> {
    if leads_to(plan, pose, route) { done <= route.size }
  } by {
    cannot_beat_the_key(solved, pose, route, key[done..])
  }

  prove every route: List<Step> {
    if is_steered_out(plan, pose, route) { key.size - done <= route.size }
  } by {
    cannot_beat_the_key(solved, pose, key[..done], route)
  }
}

proof fn cannot_beat_the_key(solved: Puzzle, pose: Pose, there: [Step], onward: [Step]) {
  require leads_to(solved.plan, pose, there), is_steered_out(solved.plan, pose, onward)
  claim solved.key.size <= there.size + onward.size

  puzzle.key_cannot_be_beaten(solved, there + onward)
}
