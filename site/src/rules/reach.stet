// What can still be done on a reef in the tides that are left. Like the solver, this tries every
// sequence of currents, but it looks for many goals at once and keeps no way to them.
import ./grid { Current, Spot }
import ./puzzle { Mark, is_restored }
import ./reef { Reef }

pub type Goal = rock(Spot) | mark(Mark) | restoration(List<Mark>)

pub fn Goal.is_met(self, reef: Reef) -> Bool {
  match self {
    :rock(spot) => reef.at(spot) != :bare
    :mark(mark) => mark.progress(reef) == :reached
    :restoration(marks) => is_restored(reef, marks)
  }
}

// No sequence of this many currents, or fewer, meets the goal.
pub spec fn Goal.is_out_of_reach(self, reef: Reef, tides: Int) -> Bool {
  every currents: List<Current> {
    if currents.size <= tides { not @is_met(reef.after_all(currents)) }
  }
}

// Each goal is judged alone.
pub fn out_of_reach(goals: [Goal], reef: Reef, tides: Int) -> List<Goal> {
  require 0 <= tides <= Size.max_items()
  claim every goal: Goal {
    result.has(goal) == (goals.has(goal) and goal.is_out_of_reach(reef, tides))
  }

  prove every goal: Goal {
    goal.is_out_of_reach(reef, tides)
      == (not goal.is_met(reef) and goal.eludes(Current.all, reef, tides))
  } by {
    one_tide_at_a_time(goal, reef, tides)
  }

  var unmet = goals.filter(goal => not goal.is_met(reef))
  if tides == 0 { return unmet }
  for tried, current in Current.all {
    invariant every goal: Goal {
      unmet.has(goal)
        == (goals.has(goal)
          and not goal.is_met(reef)
          and goal.eludes(Current.all[..tried], reef, tides))
    }

    if unmet.is_empty() { break }
    next = reef.after(current)
    if next != reef { unmet = out_of_reach(unmet, next, tides - 1) }
  }

  unmet
}

// The goal is out of reach after each of these currents that a game would accept.
pub spec fn Goal.eludes(self, currents: [Current], reef: Reef, tides: Int) -> Bool {
  every current in currents {
    if tides > 0 and reef.after(current) != reef {
      @is_out_of_reach(reef.after(current), tides - 1)
    }
  }
}

// So a search can leave out the currents that settle nothing.
proof fn one_tide_at_a_time(goal: Goal, reef: Reef, tides: Int) {
  require 0 <= tides <= Size.max_items()
  claim goal.is_out_of_reach(reef, tides)
    == (not goal.is_met(reef) and goal.eludes(Current.all, reef, tides))

  if goal.is_out_of_reach(reef, tides) {
    prove every current: Current {
      if tides > 0 { goal.is_out_of_reach(reef.after(current), tides - 1) }
    } by {
      stays_out_of_reach(goal, reef, tides, current)
    }
  } else if not goal.is_met(reef) and goal.eludes(Current.all, reef, tides) {
    eluding_goals_are_out_of_reach(goal, reef, tides)
  }
}

proof fn stays_out_of_reach(goal: Goal, reef: Reef, tides: Int, current: Current) {
  require 0 < tides <= Size.max_items() and goal.is_out_of_reach(reef, tides)
  claim goal.is_out_of_reach(reef.after(current), tides - 1)

  prove every rest: List<Current> {
    if rest.size < tides { not goal.is_met(reef.after(current).after_all(rest)) }
  } by {
    prove reef.after_all([current] + rest) == reef.after(current).after_all(rest)
  }
}

pub proof fn eluding_goals_are_out_of_reach(goal: Goal, reef: Reef, tides: Int) {
  require not goal.is_met(reef) and goal.eludes(Current.all, reef, tides)
  claim goal.is_out_of_reach(reef, tides)

  prove every currents: List<Current> {
    if currents.size <= tides { not goal.is_met(reef.after_all(currents)) }
  } by {
    no_sequence_meets(goal, reef, tides, currents)
  }
}

proof fn no_sequence_meets(goal: Goal, reef: Reef, tides: Int, currents: [Current]) {
  require not goal.is_met(reef) and goal.eludes(Current.all, reef, tides) and currents.size <= tides
  claim not goal.is_met(reef.after_all(currents))

  if currents.size > 0 and reef.after(currents[0]) == reef {
    no_sequence_meets(goal, reef, tides, currents[1..])
  }
}
