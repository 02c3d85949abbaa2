// Lets the other tests read why a description is refused.
import subtypes { Kind, Schema }

// Returns none if it's accepted.
pub fn reason_to_refuse(kinds: [Kind]) -> Text? {
  _ = Schema.new(kinds) catch reason { return "{reason}" }
  none
}
