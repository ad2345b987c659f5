fn distance(a: Point, b: Point) -> F64 { (a.x - b.x).hypot(a.y - b.y) }

test "plates never touch, and each arrow runs from its cook's plate to its target's" {
  for seats in 2..=40 {
    for from in 0..seats {
      for to in 0..seats {
        (a, b, curve) = (place(from, seats), place(to, seats), arrow(from, to, seats))
        expect from == to or distance(a, b) > 2.0 * plate_radius + 40.0
        expect plate_radius < distance(a, curve.start) < plate_radius + 5.0
        expect plate_radius < distance(b, curve.tip) < plate_radius + 13.0
        expect distance(b, curve.tip) < distance(b, curve.last_pull)
      }
    }
  }
}
