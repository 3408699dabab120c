// Prints each record on a line of its own, as its title and its samples, for sound.mjs to listen
// for.
import /site/src/records { Record }

fn main() {
  for record in Record.all {
    samples = record.press().samples.map(sample => F64(sample).to_fixed(3))
    Console.print("{record.title},{samples.join(",")}")
  }
}
