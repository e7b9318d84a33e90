// A slow model of seating, which shares no code with the real one.

// Tries every way to seat all of these households at once.
pub fn can_all_sit(places: [Size], households: [List<Size>]) -> Bool {
  first = households.first() else return true
  first.any(quota => {
    if places[quota] == 0 { return false }
    var left = copy places
    left[quota] -= 1
    can_all_sit(left, households[1..])
  })
}
