// What's wrong with a model, and where.

// Both count from 1, and a column counts characters.
pub data Position { line: Int, column: Int }

pub data Mistake {
  position: Position? = none,
  message: Text,
  trip: List<Text> = [],  // the steps that lead to it, if it only shows in some states
}

pub fn Position.mistake(self, message: Str) -> Mistake { Mistake { position: self, message } }

pub Mistake is Shown {
  fn text(self) -> Text {
    var text = if @position is some(at) { "{at.line}:{at.column}: {@message}" } else { @message }
    if not @trip.is_empty() { text += "\nA trip that comes to this:" }
    for step in @trip { text += "\n  {step}" }
    text
  }
}
