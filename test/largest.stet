// Has the built server draw as many households as a launch can have, with long chains of moves.
// They share 8 of the 50 flat types, so that each is just oversubscribed.
import ./support/crowds { Crowd }
import ./support/whole_draw

fn main() {
  whole_draw.check(Crowd { declared: :chained, bulk: :large, popular_types: 8 }, memory: "700M")
}
