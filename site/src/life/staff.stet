// How many mice there are, and how many of them the viewer can keep on.

pub const mouse_count = 2400
pub const staff_step = 300

pub type Staff = Int where staff_step <= it <= mouse_count and it % staff_step == 0
