// The rows of a screen of 80 by 24, counted from 0. The tests state them for themselves, so that
// they notice if src/board.stet moves anything.
pub const status_row = 0
pub const first_line_row = 2
pub const last_line_row = 6
pub const roof_row = 7
pub const sky_top_row = 8
pub const landing_row = 19
pub const basket_row = 20
pub const floor_row = 21

// Where the title begins to list the keys.
pub const title_keys_row = 18

// These are inside the sky's box, before a poem starts or after it's lost.
pub const suggestion_row = 15
pub const best_summary_row = 16
pub const best_ending_row = 17

// The rows that the words fall through.
pub fn sky_of(screen: Str) -> Text { screen.lines()[sky_top_row..basket_row].join("\n") }
