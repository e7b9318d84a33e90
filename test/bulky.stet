// Like largest.stet, with the largest applications. It needs about 3 GB each of disk and memory.
import ./largest

fn main() { largest.check_draw(:bulky) }
