// The librarian's choices that apply to the whole collection.

pub const max_growth_percent = 90

pub type GrowthPercent = Int where 0 <= it <= max_growth_percent

pub data Settings {
  // This share of every shelf is left empty.
  growth_percent: GrowthPercent = 20,
  // No part of a children's book is more centimetres than this above the floor.
  childrens_height: Size = 130,
}
