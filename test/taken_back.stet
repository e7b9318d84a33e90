// Has the built server take back rejections in a full launch, of 100,000 standing applications.
import ./largest

fn main() { largest.check_taking_back(:chained) }
