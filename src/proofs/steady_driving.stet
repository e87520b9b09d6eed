// Why driving that's steady within each part has too little variation for a weight.
part of fit

proof fn squares_add_up(parts: [Sums]) {
  require every part in parts { part.squares() <= max(part.count, 0) * 99 * 99 * trillion }

  claim parts.sum(part => part.squares())
    <= parts.sum(part => max(part.count, 0)) * 99 * 99 * trillion

  if parts.size > 0 { squares_add_up(parts[..parts.size - 1]) }
}

proof fn steady_part_has_small_squares(part: Sums, points: [Point], usual: Int) {
  require part.is_steady(points, usual)

  claim part.squares() <= part.count * 99 * 99 * trillion

  squares_are_small(points, usual)
  spec offset = part.x - part.count * usual
  prove offset * offset >= 0
  spec least = part.xx - part.count * 99 * 99
  prove least * part.count <= part.x * part.x
}

// The left side is the sum of the squares of the points' distances from `usual`, multiplied out.
proof fn squares_are_small(points: [Point], usual: Int) {
  require every point in points { usual - 100 < point.acceleration < usual + 100 }

  claim points.sum(point => point.acceleration * point.acceleration)
      - 2 * usual * points.sum(point => point.acceleration)
      + points.size * usual * usual
    <= points.size * 99 * 99

  if points.size > 0 { squares_are_small(points[..points.size - 1], usual) }
}
