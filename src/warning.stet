import io

// Tells the user of something that didn't stop their statement.
pub fn print(message: Str) { io.print_error("rulehist: warning: {message}") }
