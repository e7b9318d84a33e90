// Has the built server pass over 90,000 real accounts, with the least memory that README.md asks
// for.
import ./crowd

// The data takes 185 MB, and with the departure's 150 that's three quarters of this.
fn main() { crowd.check_memory(:no_quota, 450) }
