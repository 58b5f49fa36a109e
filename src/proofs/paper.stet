part of puzzle

proof fn clear_move_fits(plan: Plan, from: Pose, move: Move) {
  require ladder.is_clear(plan.floor, plan.length, from, move)
  claim fits_on_paper(plan, from, move)

  prove every tile: Tile {
    if plan.floor.is_built(tile) { not touches(plan.length, from, move, tile) }
  } by {
    ladder.touches_what_is_in_the_way(plan.length, from, move, tile)
  }
}

// Until a child's route first gets to the mat, the search allows each of its moves.
proof fn begins_with_a_way_out(plan: Plan, route: List<Step>, done: Int) {
  require plan.is_well_formed(), is_steered_out(plan, plan.start, route), 0 <= done <= route.size
  require every at in 0..done {
    search.is_legal(plan.floor, Mover { length: plan.length }, route[at])
  }

  require plan.is_indoors(pose_after(plan.start, route, done))
    or is_out(plan, pose_after(plan.start, route, done))
  decreases route.size - done
  claim any moves in 0..=route.size { is_way_out(plan, route[..moves]) }

  if not is_out(plan, pose_after(plan.start, route, done)) {
    stays_off_the_ground(plan, route[done])
    begins_with_a_way_out(plan, route, done + 1)
  }
}

spec fn misses_the_house(plan: Plan, from: Pose, move: Move) -> Bool {
  every tile: Tile {
    if plan.floor.is_built(tile) { not ladder.is_in_the_way(plan.length, from, move, tile) }
  }
}

// The outer walls keep a ladder off the ground outside, apart from the mat.
proof fn stays_off_the_ground(plan: Plan, step: Step) {
  require plan.is_well_formed(),
    plan.is_indoors(step.from),
    fits_on_paper(plan, step.from, step.move)
  require step.from.after(plan.length, step.move) == step.to
  claim ladder.is_clear(plan.floor, plan.length, step.from, step.move)
  claim plan.is_indoors(step.to) or is_out(plan, step.to)

  prove every tile: Tile {
    if plan.floor.is_built(tile) {
      not ladder.is_in_the_way(plan.length, step.from, step.move, tile)
    }
  } by {
    ladder.touches_what_is_in_the_way(plan.length, step.from, step.move, tile)
  }

  if step.move.is_swing {
    swing_stays_indoors(plan, step.from, step.move)
  } else {
    slide_stays_indoors(plan, step.from, step.move)
  }
}

// If a swing went outside, one of its two edges would cross an outer wall, and hit the next post.
proof fn swing_stays_indoors(plan: Plan, from: Pose, swing: Move) {
  spec pivot = from.pivot(plan.length, swing)
  spec far = 2 * (plan.length - 1)

  require plan.is_well_formed(),
    plan.is_indoors(from),
    swing.is_swing,
    misses_the_house(plan, from, swing)

  claim 0 < (if swing.dx > 0 { pivot.x + far } else { pivot.x - far }) < 2 * plan.floor.width
  claim 0 < (if swing.dy > 0 { pivot.y + far } else { pivot.y - far }) < 2 * plan.floor.height

  // These are the posts. The exit is a gap between posts, so none is missing.
  wall_x = if swing.dx > 0 { 2 * plan.floor.width } else { 0 }
  wall_y = if swing.dy > 0 { 2 * plan.floor.height } else { 0 }
  prove every post in [
    Tile { x: wall_x, y: pivot.y + swing.dy },
    Tile { x: pivot.x + swing.dx, y: wall_y },
  ] {
    plan.floor.is_built(post) and not ladder.is_in_the_way(plan.length, from, swing, post)
  }
}

// Only a slide that goes end first fits through the exit.
proof fn slide_stays_indoors(plan: Plan, from: Pose, slide: Move) {
  spec (x, y) = (from.x + slide.dx, from.y + slide.dy)
  spec (right, bottom) = (x + from.span_x(plan.length), y + from.span_y(plan.length))

  require plan.is_well_formed(),
    plan.is_indoors(from),
    not slide.is_swing,
    misses_the_house(plan, from, slide)

  claim x >= 0 and y >= 0
  claim if right >= plan.floor.width {
    from.axis == :across and right == plan.mat.x and y == plan.mat.y
  }

  claim if bottom >= plan.floor.height {
    from.axis == :down and x == plan.mat.x and bottom == plan.mat.y
  }

  first = Tile { x: 2 * from.x + 1, y: 2 * from.y + 1 }
  (wall_x, wall_y) = (2 * plan.floor.width, 2 * plan.floor.height)
  prove plan.floor.is_built(Tile { x: wall_x, y: first.y + 1 })
  prove plan.floor.is_built(Tile { x: first.x + 1, y: wall_y })
}
