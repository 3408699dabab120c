// The record's motion as SVG paths. Across is milliseconds, and a point's height is the platter's
// angle in tenths of a degree, so a height always stands for the same place in the groove.
import ./groove { turn }
import ./strokes { Reading }

pub const height = 3600

// `open` and `closed` follow the fader, and `cuts` has a dot for each cut.
pub data Curve { open: Text = "", closed: Text = "", cuts: Text = "" }

// The top is 0, so the curve rises as the record goes forward.
pub fn y_of(angle: Int) -> Int { height - angle * height / turn }

type Pen { path: Text = "", at: (Int, Int)? = none }

fn Pen.line(edit self, from: (Int, Int), to: (Int, Int)) {
  if @at != from { @path.add("M{from.0} {from.1}") }
  @path.add("L{to.0} {to.1}")
  @at = to
}

// A line that crosses the end of the groove is drawn for each turn that it touches. So it leaves
// by the top and comes in at the bottom, or the other way about.
fn Pen.step(edit self, from: Reading, to: Reading, start_time: Int) {
  (low, high) = (min(from.position, to.position), max(from.position, to.position))
  for lap in low.floor_div(turn)..=high.floor_div(turn) {
    @line(
      (from.time - start_time, y_of(from.position - lap * turn)),
      (to.time - start_time, y_of(to.position - lap * turn)),
    )
  }
}

pub fn through(readings: [Reading], cuts: [Reading], start_time: Int) -> Curve {
  var open = Pen {}, closed = Pen {}, dots = ""
  for i in 1..readings.size {
    (from, to) = (readings[i - 1], readings[i])
    edit pen = if from.is_open { open } else { closed }
    pen.step(from, to, start_time)
  }

  for cut in cuts {
    dots.add("M{cut.time - start_time} {y_of(groove.angle_of(cut.position))}h0")
  }

  Curve { open: open.path, closed: closed.path, cuts: dots }
}
