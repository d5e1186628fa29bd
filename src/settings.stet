// The librarian's choices that apply to the whole collection.

// At 90%, the narrowest shelf still takes a centimetre of books.
pub const max_growth_percent = 90

pub type GrowthPercent = Int where 0 <= it <= max_growth_percent

// In centimetres. This is above the top of any case.
pub const max_height = 1500

pub type Height = Int where 0 <= it <= max_height

// In metres. No walk in the largest room is longer than this.
pub const max_walk = 10_000

pub type Walk = Int where 1 <= it <= max_walk

pub data Settings {
  // This share of every shelf is left empty.
  growth_percent: GrowthPercent = 20,
  // No part of a children's book is more centimetres than this above the floor.
  childrens_height: Height = 130,
  // A longer walk from one face to the next is a leap. Going round the end of a row takes 4 m.
  longest_walk: Walk = 4,
}
