// The failure for input that can't be used. The message is for the person who supplied it.
pub data Problem { message: Text }
