// Has the built server pass over the largest waiting list, all 90,000 of it, in one departure.
import ./largest

fn main() { largest.check_passing_over(:deserted) }
