import ../rules/boat { Boat }

type Percent = Int where 1 <= it <= 99

test "the stone hits a boat just inside each wall that's drawn, and not just outside" (
  heading: i16,
  seconds: u8,
  along: Percent,
  up: Percent,
) {
  boat = Boat { start: Vector { x: 3.0, y: 40.0 }, bow: Vector.toward(F64(heading)) }
  (place, time, rise) = (boat.place(F64(seconds)), F64(seconds), F64(up) / 100.0)
  for band in Band.all {
    spokes = band.spokes(boat.bow)
    height = band.bottom + (band.top - band.bottom) * rise
    for corner, from in spokes {
      to = spokes[(corner + 1) % spokes.size]
      wall = (from + (to - from) * (F64(along) / 100.0)) * (band.taper + (1.0 - band.taper) * rise)
      expect boat.is_hit(place + wall * 0.99, height, time)
      expect not boat.is_hit(place + wall * 1.01, height, time)
      expect not boat.is_hit(place + wall * rise, 1.13, time)
    }
  }
}
