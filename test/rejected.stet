// Has the built server search a launch of 100,000 rejected applications and then remove it, and
// kills it on the way.
import ./largest

fn main() { largest.check_removal(:chained) }
