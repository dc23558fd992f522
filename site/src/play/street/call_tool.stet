// A press with Call brings someone along that row.
part of street

// The walk that a call would start.
pub fn Street.course_in_hand(self) -> Course { Course.through(@cell_in_hand(), @hand.point().x) }

fn Street.call_someone(edit self) {
  coming = @crowd.call(@course_in_hand(), @pavement.gap, @cart)
  @happenings.push(if coming is some(who) { :called(who) } else { :refused(:too_busy) })
}
