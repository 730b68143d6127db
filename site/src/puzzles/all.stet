import ./lessons
import ./puzzle { Puzzle }
import ./trials

// The forests, in the order in which they're offered.
pub const puzzles: List<Puzzle> = lessons.lessons + trials.trials
