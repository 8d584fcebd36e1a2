// Bit tricks on a band, which is three rows of the grid, and so three boxes side by side.
//
// A u32 holds a set of a band's 27 cells, in reading order from the lowest bit. The masks are in
// octal, where each digit is the three cells that a row shares with a box, and each group is a row.
// Nothing here branches or looks up a table, so that the three bands can share one vector.

pub const full: u32 = 0o777_777_777

// Returns all of each row that has any of the cells.
pub inline fn rows_with(cells: u32) -> u32 {
  // Any of a row's first eight bits carries into its last.
  last = (((cells & 0o377_377_377) +% 0o377_377_377) | cells) & 0o400_400_400
  (last <<% 1) -% (last >> 8)
}

// Returns the cells that are alone in their rows. It may miss some if another row is empty.
pub inline fn alone_in_row(cells: u32) -> u32 {
  cells & ~rows_with(cells & (cells -% 0o001_001_001))
}

// Returns nine bits, for the columns that have any of the cells.
pub inline fn columns_with(cells: u32) -> u32 { (cells | (cells >> 9) | (cells >> 18)) & 0o777 }

// Given the places for a digit, returns those that leave the other two rows a box each.
pub inline fn leaving_boxes(places: u32) -> u32 {
  thirds = (places | (places >> 1) | (places >> 2)) & 0o111_111_111
  second = next_row(thirds)
  third = next_row(second)
  allowed = next_box((second & next_box(third)) | (third & next_box(second)))
  places & ((allowed <<% 3) -% allowed)
}

// Given the columns that a digit can take in the other two bands, returns the cells of this band
// that leave each of those a column.
pub inline fn leaving_columns(second: u32, third: u32) -> u32 {
  allowed = next_column((second & next_column(third)) | (third & next_column(second)))
  allowed | (allowed <<% 9) | (allowed <<% 18)
}

// These give each position the bit of the next row, box, or column of its box, and go round from
// the third to the first.
inline fn next_row(cells: u32) -> u32 { (cells >> 9) | ((cells <<% 18) & full) }

inline fn next_box(cells: u32) -> u32 {
  ((cells >> 3) & 0o077_077_077) | ((cells <<% 6) & 0o700_700_700)
}

inline fn next_column(columns: u32) -> u32 { ((columns >> 1) & 0o333) | ((columns <<% 2) & 0o444) }
