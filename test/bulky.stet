// Like largest.stet, with the largest applications, all in one queue. It needs about 3 GB each of
// disk and memory.
import ./support/crowds { Crowd }
import ./support/whole_draw

fn main() {
  whole_draw.check(Crowd { declared: :every_quota, bulk: :largest }, memory: "2600M")
}
