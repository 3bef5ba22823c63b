// The groups that a class is split into.

// Each group needs a letter.
pub const max_groups = 26

pub type GroupCount = Int where 1 <= it <= max_groups

// A group's position, where A is 0.
pub type Group = Int where 0 <= it < max_groups

pub fn letter(group: Group) -> Text { "{Char(u8('A') + u8(group))}" }

// Names one group or several, as in "Groups A, D".
pub fn heading(groups: [Group]) -> Text {
  noun = if groups.size == 1 { "Group" } else { "Groups" }
  "{noun} {groups.map(group => letter(group)).join(", ")}"
}

expect heading([1]) == "Group B"
expect heading([0, 3, 25]) == "Groups A, D, Z"
