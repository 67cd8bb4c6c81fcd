// What's wrong with a model, and where.

// Both count from 1, and a column counts characters.
pub data Position { line: Int, column: Int }

pub data Mistake { position: Position, message: Text }

pub fn Position.mistake(self, message: Str) -> Mistake { Mistake { position: self, message } }

pub Mistake is Shown {
  fn text(self) -> Text { "{@position.line}:{@position.column}: {@message}" }
}
