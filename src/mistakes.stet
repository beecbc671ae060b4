// Something wrong in a score or a roster, worded for the person who typed it.
pub data Mistake { message: Text, line: Int? = none }

pub fn mistake(take message: Text) -> Mistake { Mistake { message } }

pub Mistake is Shown {
  fn text(self) -> Text {
    if @line is some(line) { "line {line}: {@message}" } else { @message }
  }
}
