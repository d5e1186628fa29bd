// What the program says on standard error, once the screen has closed or if it never opens.

// This ends the run, with the exit code 1.
pub data Failure { message: LogLine }

pub fn tell(message: LogLine) { Log.line("shelf-flow: {message}") }
