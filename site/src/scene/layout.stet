// Where things are in the picture.

// style.css has the ratio of these two.
pub const picture_width = 1000
pub const picture_height = 732

pub const tread = 64
pub const rise = 38

// Where the underside of the staircase meets the floor.
pub const staircase_foot = 252

// The middle of a stair's top.
pub fn x_of(stair: Int) -> Int { 88 + stair * tread }
pub fn y_of(stair: Int) -> Int { 676 - stair * rise }
