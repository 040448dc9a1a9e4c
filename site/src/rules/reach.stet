// What can still be done on a reef in the tides that are left. Like the solver, this tries every
// sequence of currents, but it looks for many goals at once and keeps no way to them.
import ./grid { Current, Spot }
import ./puzzle { Mark, is_restored }
import ./reef { Reef }

pub type Goal = rock(Spot) | mark(Mark) | restoration(List<Mark>)

pub fn Goal.is_met(self, reef: Reef) -> Bool {
  match self {
    :rock(spot) => reef.at(spot) != :bare
    :mark(mark) => mark.progress(reef) == :reached
    :restoration(marks) => is_restored(reef, marks)
  }
}

// No sequence of this many currents, or fewer, meets the goal.
pub spec fn Goal.is_out_of_reach(self, reef: Reef, tides: Int) -> Bool {
  every currents: List<Current> {
    if currents.size <= tides { not @is_met(reef.after_all(currents)) }
  }
}

// Each goal is judged alone.
pub fn out_of_reach(goals: [Goal], reef: Reef, tides: Int) -> List<Goal> {
  require tides >= 0
  claim every goal: Goal {
    result.has(goal) == (goals.has(goal) and goal.is_out_of_reach(reef, tides))
  }

  var unmet = goals.filter(goal => not goal.is_met(reef))
  if tides == 0 { return unmet }
  for current in Current.all {
    if unmet.is_empty() { break }
    next = reef.after(current)
    if next != reef { unmet = out_of_reach(unmet, next, tides - 1) }
  }

  unmet
}
