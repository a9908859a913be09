// What can be wrong with a teacher's position.

// These are looked for in this order.
pub type Fault = too_large | no_liberty | wrong_marks | unsafe_wall | too_open

pub fn Fault.words(self) -> Text {
  match self {
    :too_large => "too large"
    :no_liberty => "a group has no liberty"
    :wrong_marks => "mark one whole group"
    :unsafe_wall => "unsafe wall"
    :too_open => "too open"
  }
}
