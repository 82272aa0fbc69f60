// Why a run gives no result.

pub table Cause | exit_code: u8 {
  bad_input     | 2
  readers       | 3  // The two readers disagree, or the old one didn't answer.
  lost_output   | 4
}

// It has a message for each mistake, so that they can all be mended at once.
pub data Refusal { cause: Cause, messages: List<Text> }

pub fn refuse_if_any(cause: Cause, take messages: List<Text>) {
  claim succeeds == (old messages).is_empty()

  if not messages.is_empty() { fail Refusal { cause, messages } }
}
