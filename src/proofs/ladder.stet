part of ladder

// The tiles that `has_room` looks at are just those that the ladder touches.
pub proof fn touches_what_is_in_the_way(length: Length, from: Pose, move: Move, tile: Tile) {
  claim touches(length, from, move, tile) == is_in_the_way(length, from, move, tile)

  prove every point: Point {
    if is_contact(length, from, move, tile, point) { is_in_the_way(length, from, move, tile) }
  } by {
    if move.is_swing {
      swing_meets(length, from, move, tile, point)
    } else {
      slide_meets(length, from, move, tile, point)
    }
  }

  if is_in_the_way(length, from, move, tile) {
    if move.is_swing {
      swing_touches(length, from, move, tile)
    } else {
      // A slide takes the ladder's middle line over the tile's center.
      center = Point { scale: 1, x: tile.x * tile_pitch, y: tile.y * tile_pitch, dx: 0, dy: 0 }
      prove is_contact(length, from, move, tile, center)
    }
  }
}

// A swing touches the tile's nearest point. The line to it from the pivot is shared out between the
// ladder's length and its radius, in proportion to them.
proof fn swing_touches(length: Length, from: Pose, swing: Move, tile: Tile) {
  require swing.is_swing, is_in_the_way(length, from, swing, tile)
  claim touches(length, from, swing, tile)

  pivot = from.pivot(length, swing)
  i = if swing.dx > 0 { tile.x - pivot.x } else { pivot.x - tile.x }
  j = if swing.dy > 0 { tile.y - pivot.y } else { pivot.y - tile.y }
  across = if swing.dx > 0 { gap(i) } else { -gap(i) }
  down = if swing.dy > 0 { gap(j) } else { -gap(j) }
  span = (length - 1) * square_size
  reach = span + radius
  nearest = Point {
    scale: reach,
    x: pivot.x * tile_pitch * reach + across * span,
    y: pivot.y * tile_pitch * reach + down * span,
    dx: across * radius,
    dy: down * radius,
  }

  prove across * across + down * down <= reach * reach
  prove is_contact(length, from, swing, tile, nearest) by { cases length }
}

// A slide can only meet the tiles that `has_room` looks at.
proof fn slide_meets(length: Length, from: Pose, slide: Move, tile: Tile, point: Point) {
  require not slide.is_swing, is_contact(length, from, slide, tile, point)
  claim is_in_the_way(length, from, slide, tile)

  Point { scale, x, y, dx, dy } = point
  left = 2 * (from.x + min(slide.dx, 0)) + 1
  right = 2 * (from.x + from.span_x(length) + max(slide.dx, 0)) + 1
  top = 2 * (from.y + min(slide.dy, 0)) + 1
  bottom = 2 * (from.y + from.span_y(length) + max(slide.dy, 0)) + 1
  stays_between(left, right, tile.x, scale, x, dx)
  stays_between(top, bottom, tile.y, scale, y, dy)
}

// The same goes for a swing.
proof fn swing_meets(length: Length, from: Pose, swing: Move, tile: Tile, point: Point) {
  require swing.is_swing, is_contact(length, from, swing, tile, point)
  claim is_in_the_way(length, from, swing, tile)

  Point { scale, x, y, dx, dy } = point
  pivot = from.pivot(length, swing)
  (across, down) = (x - pivot.x * tile_pitch * scale, y - pivot.y * tile_pitch * scale)
  span = (length - 1) * (square_size * scale)
  within_circle(across, down, span)
  triangle(across, down, span, dx, dy, radius * scale)

  i = if swing.dx > 0 { tile.x - pivot.x } else { pivot.x - tile.x }
  j = if swing.dy > 0 { tile.y - pivot.y } else { pivot.y - tile.y }
  crosses_gap(length, pivot.x, swing.dx > 0, tile.x, i, scale, across, dx)
  crosses_gap(length, pivot.y, swing.dy > 0, tile.y, j, scale, down, dy)
  unscale(
    gap(i),
    gap(j),
    (length - 1) * square_size + radius,
    scale,
    across + dx,
    down + dy,
    span + radius * scale,
  )
}

// Along one axis, a point of the ladder that's in a tile is at least that tile's gap from the
// pivot.
proof fn crosses_gap(
  length: Length,
  pivot: Int,
  is_forward: Bool,
  tile: Int,
  tiles: Int,
  scale: Int,
  at: Int,
  offset: Int,
) {
  require scale >= 1, pivot % 2 == 1, -radius * scale <= offset <= radius * scale
  require 0 <= (if is_forward { at } else { -at }) <= (length - 1) * (square_size * scale)
  require is_in_tile(tile, scale, pivot * tile_pitch * scale + at + offset)
  require tiles == if is_forward { tile - pivot } else { pivot - tile }
  claim 0 <= tiles < 2 * length - 1
  claim gap(tiles) * scale <= (at + offset).abs()

  far = if is_forward { pivot + 2 * (length - 1) } else { pivot - 2 * (length - 1) }
  stays_between(
    min(pivot, far),
    max(pivot, far),
    tile,
    scale,
    pivot * tile_pitch * scale + at,
    offset,
  )
}

// The ladder is thin enough to miss the walls on each side of the squares that it's in.
proof fn stays_between(low: Int, high: Int, tile: Int, scale: Int, at: Int, offset: Int) {
  require scale >= 1, low % 2 != 0, high % 2 != 0, -radius * scale <= offset <= radius * scale
  require low * tile_pitch * scale <= at <= high * tile_pitch * scale
  require is_in_tile(tile, scale, at + offset)
  claim low <= tile <= high
}

proof fn unscale(a: Int, b: Int, reach: Int, scale: Int, x: Int, y: Int, scaled_reach: Int) {
  require scale >= 1, a >= 0, b >= 0, a * scale <= x.abs(), b * scale <= y.abs()
  require scaled_reach == reach * scale, x * x + y * y <= scaled_reach * scaled_reach
  claim a * a + b * b <= reach * reach

  squares_in_order(a * scale, x.abs())
  squares_in_order(b * scale, y.abs())
}

proof fn triangle(a: Int, b: Int, long: Int, c: Int, d: Int, short: Int) {
  require long >= 0, short >= 0, a * a + b * b <= long * long, c * c + d * d <= short * short
  claim (a + c) * (a + c) + (b + d) * (b + d) <= (long + short) * (long + short)

  (dot, cross) = (a * c + b * d, a * d - b * c)

  // This is Lagrange's identity, which bounds the dot product.
  prove dot * dot + cross * cross == (a * a + b * b) * (c * c + d * d)
  mul_monotonic(a * a + b * b, long * long, c * c + d * d)
  within_circle(dot, cross, long * short)
}

proof fn within_circle(x: Int, y: Int, reach: Int) {
  require reach >= 0, x * x + y * y <= reach * reach
  claim -reach <= x <= reach and -reach <= y <= reach
}

proof fn squares_in_order(a: Int, b: Int) {
  require 0 <= a <= b
  claim a * a <= b * b
}
