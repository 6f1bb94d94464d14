// The sizes of the picture's text, in pixels, and the colors that aren't a line's own ink.

pub const title_size = 22
pub const panel_heading_size = 18
pub const year_size = 15
pub const note_heading_size = 14
pub const text_size = 13  // for labels, the key and the notes
pub const scale_number_size = 10

pub const key_color = "#66707b"
pub const note_color = "#333a42"
pub const scale_number_color = "#858e98"
pub const rule_color = "#aab2bb"  // for the axes, and the rule above a panel
pub const grid_color = "#e6e9ed"
