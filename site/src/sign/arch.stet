// The arch that the headline is written on. It's painted by these numbers, and the tags are kept
// off it by them.

// At the middle of the arch, the tallest letters stand this far down the sign.
pub const foot = -226.0
pub const letter_height = 54.0
pub const width = 560.0
pub const radius = 820.0

// The serifs and shading of letters that tall reach past the ends of the arch, and below its foot.
pub const ink_reach = width / 2.0 + 15.0
pub const ink_foot = foot + 8.0
