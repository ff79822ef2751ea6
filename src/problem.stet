import system

// Something wrong with an input, in words for the person who has to correct it.
pub data Problem { message: Text }

pub Problem is Shown {
  fn text(self) -> LogLine { system.unquoted_line(@message) }
}

pub fn Problem.new(take message: Text) -> Problem { Problem { message } }
