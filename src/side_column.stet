// The edges of the column that's beside the sky chart, in pixels. From the top down, it holds the
// season's rating, the monthly bars, the headline and the list of obstacles.
pub const left = 980.0
pub const right = 1620.0
