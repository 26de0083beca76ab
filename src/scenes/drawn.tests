// What the generated tests draw from. There are few of each, so that steps often meet.
pub type Machine = first | second
pub type BatchName = a | b

// Seconds from one reading to the next. None is a gap by the short recipe.
pub type ShortPause = Int where -3 <= it <= 12

pub table Heat | celsius: Int {
  cold         | 20
  cooled       | 28
  at_floor     | 29
  working      | 32
  at_limit     | 33
  over_limit   | 34
  melted       | 50
  burning      | 51
}
