// The sizes, in pixels, that the layout, the labels and the drawing have to agree on. The widths of
// strokes are in style.html too, and sizes.tests checks that they match.

pub const dot_radius = 6.0

// A dot has a pale rim, which is the outer half of its stroke.
pub const dot_rim = 1.0
pub const dot_reach = dot_radius + dot_rim

// How far a suspect's highlight reaches to each side of its run.
pub const highlight_reach = 6.0

// A highlighted run that comes nearer than this to a mark's center touches its dot.
pub const touching_distance = dot_reach + highlight_reach

pub const badge_radius = 10.5

// The room that a badge needs around its center, with its outline.
pub const badge_reach = badge_radius + 0.5
