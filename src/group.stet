// The groups that a class is split into.

// Each group needs a letter.
pub const max_groups = 26

pub type GroupCount = Int where 1 <= it <= max_groups
