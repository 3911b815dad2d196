// The reasons why a run won't go on, with a line for each. Nothing has been changed.
pub data Refusal { reasons: List<Text> }
