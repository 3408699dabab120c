// The outline of a band's sound, for drawing on the record and beside the curve.
import ./groove { Groove, degree }
import ./records { Band }

// How loud the groove is around a position, from 0 to 1.
pub fn loudness(pressing: Groove, position: Int) -> F64 {
  var power = 0.0
  for at in position - degree / 2..position + degree / 2 {
    power += F64(pressing.sample_at(at)).powi(2)
  }

  min(1.0, 1.5 * (power / F64(degree)).sqrt())
}

// The position and the loudness at each degree of a band.
pub fn profile(pressing: Groove, band: Band) -> List<(Int, F64)> {
  List.filled_by(band.size() / degree, step => {
    position = band.start() + step * degree + degree / 2
    (position, loudness(pressing, position))
  })
}

test "the outline is loud just where the groove is" {
  pressing =
    Groove(List.filled_by(groove.turn, at => if at / degree == 70 { F32(0.5) } else { F32(0.0) }))
  expect profile(pressing, :vowel).filter(((_, level)) => level > 0.0) == [(16_920, 0.75)]
}
