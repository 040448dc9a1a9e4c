// Makes new puzzles. It scatters rocks, plays real currents on them, and keeps the rocks that were
// settled. None of this needs a proof, since Puzzle.of refuses a target that the currents miss.
import random { Rng }
import ./grid { Current, Spot }
import ./puzzle { Mark, Puzzle }
import ./reef { Cell, Kind, Reef }
import ./solver { is_hopeless, shortest_way }

pub data Recipe { columns: Int, rows: Int, kinds: Int, tides: Int }

pub const everyday = Recipe { columns: 7, rows: 6, kinds: 3, tides: 5 }
pub const grand = Recipe { columns: 8, rows: 7, kinds: 4, tides: 6 }

const rockiness = 0.7
const fewest_corals_of_a_kind = 4
const drafts_to_compare = 12

// A decoy is a way to cover the reef in time that misses a mark.
type Draft { puzzle: Puzzle, decoy_percent: Int }
  claim has_no_shortcut(@puzzle)

spec fn has_no_shortcut(puzzle: Puzzle) -> Bool {
  is_hopeless(puzzle.start, puzzle.marks, puzzle.solution.size - 1)
}

// The same seed always gives the same puzzle. So draw only with `below`, `float` and `sample`,
// which Stet keeps the same from one release to the next.
pub fn generate(recipe: Recipe, seed: Int) -> Puzzle {
  claim has_no_shortcut(result)

  var rng = random.new(seed), drafts = List<Draft>()
  while drafts.size < drafts_to_compare {
    if attempt(recipe, edit rng) is some(draft) { drafts.push(draft) }
  }

  // The marks should matter, and after that a larger reef is better.
  drafts.sort_by(draft => (min(draft.decoy_percent, 50), draft.puzzle.start.bare_count()))
  drafts[drafts.size - 1].puzzle
}

fn attempt(recipe: Recipe, edit rng: Rng) -> Draft? {
  kinds = rng.sample(Kind.all, recipe.kinds).sorted_by(kind => kind.range)
  field = try scatter_reef(recipe, kinds, edit rng)
  currents = List.filled_by(recipe.tides, _ => Current.all[rng.below(Current.all.size)])
  grown = field.after_all(currents)
  if kinds.any(kind => count_of(kind, grown) < fewest_corals_of_a_kind) { return none }

  start = settled_part(field, grown)
  target = start.after_all(currents)
  var rivals = covered_endings(start, recipe.tides), marks = List<Mark>()
  ending_count = rivals.size
  for kind in kinds {
    // The best mark is the one that the fewest other endings also reach.
    choices =
      possible_marks(kind, start, target).filter(mark => marks.all(other => other.row != mark.row))
    mark = try choices.min_by(choice => rivals.count(rival => choice.progress(rival) == :reached))
    rivals.retain(rival => mark.progress(rival) == :reached)
    marks.push(mark)
  }

  // Par has to be the fewest tides, so a reef that has a shortcut is no good.
  if shortest_way(start, marks, recipe.tides - 1) is not none { return none }
  puzzle = try Puzzle.of(start, marks, currents)
  Draft { puzzle, decoy_percent: 100 - 100 * rivals.size / ending_count }
}

fn scatter_reef(recipe: Recipe, kinds: [Kind], edit rng: Rng) -> Reef? {
  var reef = Reef {
    rows: List.filled_by(recipe.rows, _ => {
      List.filled_by(recipe.columns, _ => if rng.float() < rockiness {
        Cell.bare
      } else {
        Cell.water
      })
    }),
  }

  for kind in kinds {
    free = reef.rocks().filter(rock => reef.at(rock) == :bare)
    if free.is_empty() { return none }
    spot = free[rng.below(free.size)]
    reef.rows[spot.row][spot.column] = :coral(kind)
  }

  reef
}

fn count_of(kind: Kind, reef: Reef) -> Int {
  reef.rocks().count(spot => reef.at(spot) == :coral(kind))
}

// The field without the rocks that stayed bare, and with no empty margin. No larva ever landed on
// those rocks, so the same currents do the same without them.
fn settled_part(field: Reef, grown: Reef) -> Reef {
  kept = grown.rocks().filter(spot => grown.at(spot) != :bare)
  (left, right) = extent(kept.map(spot => spot.column))
  (top, bottom) = extent(kept.map(spot => spot.row))
  rows = List.filled_by(bottom - top + 1, row => {
    List.filled_by(right - left + 1, column => {
      spot = Spot { column: left + column, row: top + row }
      if grown.at(spot) == :bare { Cell.water } else { field.at(spot) }
    })
  })

  Reef { rows }
}

fn extent(numbers: [Int]) -> (Int, Int) { (numbers.min() else 0, numbers.max() else 0) }

// The depths that this kind gets to, other than where it starts.
fn possible_marks(kind: Kind, start: Reef, target: Reef) -> List<Mark> {
  marks = List.filled_by(start.height(), row => Mark { kind, row })
  marks.filter(mark => mark.progress(start) == :open and mark.progress(target) == :reached)
}

// How the reef looks after each sequence of currents that covers it in time.
fn covered_endings(reef: Reef, tides: Int) -> List<Reef> {
  if reef.is_covered() { return [reef] }

  // A tide at most doubles the corals, so most sequences can be given up early.
  if reef.coral_count() * (2.pow(tides) - 1) < reef.bare_count() { return [] }
  Current.all.flat_map(current => covered_endings(reef.after(current), tides - 1))
}
