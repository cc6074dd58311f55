// How a run of the command ends.

pub table Outcome | exit_code: u8 {
  closed          | 0
  open            | 1
  bad_input       | 2
  lost_output     | 3
}

pub data Failure { outcome: Outcome, message: Text }

pub fn bad_input(take message: Text) -> Failure { Failure { outcome: :bad_input, message } }

pub fn lost_output(take message: Text) -> Failure { Failure { outcome: :lost_output, message } }
