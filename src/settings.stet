// The librarian's choices that apply to the whole collection.

// At 90%, the narrowest shelf still takes a centimetre of books.
pub const max_growth_percent = 90

pub type GrowthPercent = Int where 0 <= it <= max_growth_percent

// In centimetres. This is above the top of any case.
pub const max_height = 1500

pub type Height = Int where 0 <= it <= max_height

pub data Settings {
  // This share of every shelf is left empty.
  growth_percent: GrowthPercent = 20,
  // No part of a children's book is more centimetres than this above the floor.
  childrens_height: Height = 130,
}
