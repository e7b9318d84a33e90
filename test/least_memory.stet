// Has the built server pass over nearly 100,000 real accounts at one decline, with the least memory
// that README.md asks for. The most that a departure can save is for one flat and every quota.
import ./crowd

// These are README.md's two figures, less 50 MB since the accounts here have no sessions.
fn main() {
  crowd.check_memory(:no_quota, flats: 10_000, too_little: 400, enough: 750)
  crowd.check_memory(:every_quota, flats: 10_000, too_little: 500, enough: 1_050)
  crowd.check_memory(:every_quota, flats: 1, too_little: 500, enough: 1_050)
}
