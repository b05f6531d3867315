// The reasons that a command can be refused. A refused command changes nothing.

pub type Refusal = bad_argument(expected: Text) | position_taken | name_taken

// Returns what follows ERR in the reply: one word for a program to match, and then any details.
pub fn Refusal.explain(self) -> Text {
  match self {
    :bad_argument(expected) => "bad_argument expected {expected}"
    :position_taken => "position_taken"
    :name_taken => "name_taken"
  }
}
