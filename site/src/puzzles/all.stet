import ./lessons
import ./puzzle { Puzzle }

// The forests, in the order in which they're offered.
pub const puzzles: List<Puzzle> = lessons.lessons
