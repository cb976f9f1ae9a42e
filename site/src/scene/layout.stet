// Where things are in the picture, which is 1000 wide and 732 high.

pub const tread = 64
pub const rise = 38

// The middle of a stair's top.
pub fn x_of(stair: Int) -> Int { 88 + stair * tread }
pub fn y_of(stair: Int) -> Int { 676 - stair * rise }
