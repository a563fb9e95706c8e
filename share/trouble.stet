// What a steward chooses for a kind of trouble.

pub type Days = Int where 1 <= it <= 365, "Enter a number of days from 1 to 365."

pub type Lifetime = days(Days) | until_cleared

// The picture that stands for a kind on the diagram.
pub type Symbol =
  | mud
  | water
  | snow
  | tree
  | rocks
  | plants
  | works
  | sign
  | animal
  | fire
  | closed
  | warning

pub fn Lifetime.in_words(self) -> Text {
  match self {
    :days(count) => "Fades after {count.with_noun("day", "days")}"
    :until_cleared => "Stays until reported gone"
  }
}
