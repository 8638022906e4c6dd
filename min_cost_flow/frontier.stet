// The vertices that a search has seen, to be visited from the nearest. This is a radix heap, which
// is quicker than a Heap since it relies on the search never turning back to a shorter distance.

pub data Visit { distance: Int, vertex: u32 }

pub type Frontier {
  // How far the search has got.
  reached: Int,
  // Each visit is filed by the highest bit in which its distance differs from that one. So those in
  // the first bucket are due now, and those in each later one are all further off.
  buckets: List<List<Visit>>,
}

pub fn Frontier.new() -> Frontier {
  Frontier { reached: 0, buckets: List.filled(64, List<Visit>()) }
}

// The distance can't be negative, or less than that of a visit that has been popped.
pub fn Frontier.push(edit self, visit: Visit) {
  require visit.distance >= @reached

  @buckets[(visit.distance ^ @reached).bit_width()].push(visit)
}

// Removes one of the nearest visits.
pub fn Frontier.pop(edit self) -> Visit? {
  if @buckets[0].is_empty() {
    nearest = try @buckets.find_where(bucket => not bucket.is_empty())
    visits = replace(edit @buckets[nearest], [])
    @reached = (try visits.min_by(visit => visit.distance)).distance
    for visit in visits { @push(visit) }
  }

  @buckets[0].pop()
}
