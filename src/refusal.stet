// The reasons that a command can be refused. A refused command changes nothing.
import ./units { mass_text }

pub type Refusal =
  | bad_argument(expected: Text)
  | busy
  | position_taken
  | name_taken
  | no_such_weight(name: Text)
  | used_twice(name: Text)
  | nominal_mismatch(number: Int, a: Int, b: Int)
  | undetermined(names: List<Text>)
  | weight_removed(name: Text)
  | no_such_run
  | not_running
  | no_result
  | nothing_to_repeat
  | no_such_comparison
  | provisional
  | no_uncertainty(names: List<Text>)
  | standards_disagree(names: List<Text>)
  | final

// Returns what follows ERR in the reply: one word for a program to match, and then any details.
pub fn Refusal.explain(self) -> Text {
  match self {
    :bad_argument(expected) => "bad_argument expected {expected}"
    :busy => "busy"
    :position_taken => "position_taken"
    :name_taken => "name_taken"
    :no_such_weight(name) => "no_such_weight {name}"
    :used_twice(name) => "used_twice {name}"
    :nominal_mismatch(number, a, b) => "nominal_mismatch {number} {mass_text(a)} {mass_text(b)}"
    :undetermined(names) => "undetermined {names.join(" ")}"
    :weight_removed(name) => "weight_removed {name}"
    :no_such_run => "no_such_run"
    :not_running => "not_running"
    :no_result => "no_result"
    :nothing_to_repeat => "nothing_to_repeat"
    :no_such_comparison => "no_such_comparison"
    :provisional => "provisional"
    :no_uncertainty(names) => "no_uncertainty {names.join(" ")}"
    :standards_disagree(names) => "standards_disagree {names.join(" ")}"
    :final => "final"
  }
}
