// Where things are in a picture of the site. The ground is at a y of 0, so the tower's are
// negative.

pub const span_size = 36
pub const course_size = 28

pub fn x_of(span: Int) -> Int { span * span_size }

// The y of a course's upper edge.
pub fn top_of(course: Int) -> Int { -course * course_size }
