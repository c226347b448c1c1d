import ./plan { Plan }
import ./slots { Strategy }

// A plan, and a place in it.
pub data Bookmark { saved_plan: Plan, strategy: Strategy, turn_index: Int, step_index: Int = 0 }
