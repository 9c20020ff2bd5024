// The clock and the crews' tallies only grow, so no proof can keep them from overflowing, though
// that would take millions of years. Adding to them here lets a claim rule out every other panic.
pub fn count_on(count: Int, more: Int) -> Int { count + more }
