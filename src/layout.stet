// The room that padding and borders take, for code that has to know a width before it's laid out.

const side_padding = 1
const border = 1

// This keeps text away from the screen's edges, or from a panel's border.
pub const padding: (Size, Size) = (side_padding, 0)

pub fn width_inside_padding(columns: Size) -> Int { columns - 2 * side_padding }

// The panel has `padding`.
pub fn width_inside_panel(columns: Size) -> Int { width_inside_padding(columns) - 2 * border }
