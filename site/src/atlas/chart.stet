import ../rules/grid { Current }
import ../rules/puzzle { Mark, Puzzle }
import ../rules/reef { Kind }
import ../rules/sketch

// A puzzle as it's presented, with a name and a line of advice.
pub data Chart { name: Text, note: Text, puzzle: Puzzle }

// The atlas is made of constants, so a chart that its own solution doesn't restore stops the build.
// Depths are in meters, and the top row is at 1 m.
pub fn chart(
  name: Str,
  note: Str,
  layout: Str,
  depths: [(Kind, Int)],
  solution: [Current],
) -> Chart {
  marks = depths.map(((kind, depth)) => Mark { kind, row: depth - 1 })
  puzzle = Puzzle.of(sketch.read(layout), marks, solution) else panic("{name} isn't restored")
  Chart { name, note, puzzle }
}
