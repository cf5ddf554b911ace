// A reason to stop, in the user's words.
pub data Refusal { message: Text }
