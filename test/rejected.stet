// Has the built server remove a launch of 100,000 rejected applications, and kills it on the way.
import ./largest

fn main() { largest.check_removal(:chained) }
