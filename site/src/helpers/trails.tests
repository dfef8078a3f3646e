// Two trails on Larch Knob that many tests play, each with its `results` and its line.
import ../rules/slopes { climb_of, line_of }

pub const first_presses: List<Int> = [8, 16, 25]
pub const first_results: List<Text> = ["48%", "75", "68", "5", "8", "103", "0"]

pub fn first_line() -> List<Int> { line_of(climb_of(:larch, first_presses)) }

// This is the first trail, with its costliest bend dug again.
pub const improved_presses: List<Int> = [8, 16, 25, 45]
pub const improved_results: List<Text> = ["62%", "97", "43", "3", "13", "121", "1"]

pub fn improved_line() -> List<Int> { line_of(climb_of(:larch, improved_presses)) }
