// Questions and answers at the terminal.
import io
import printf
import unix { Terminal }

// Linux's terminal silently cuts a longer line to 4,096 bytes, so such a line has to be over this
// limit, even with a few characters rubbed out.
pub const max_line_bytes = 4000

pub data LineTooLong {}

pub fn say(text: Str) { io.write_stdout("{text}\n") }

// Returns the reply, or none if the student quits or the input ends.
pub fn ask(prompt: Str) -> Text? {
  io.write_stdout(prompt)
  line = io.read_stdin_line(max_line_bytes) catch io.Error { reason: :too_large, .. } {
    say("")
    fail LineTooLong {}
  }

  reply = (line else {
    say("")
    return none
  }).utf8_lossy()

  // A terminal shows what's typed. Showing piped replies too makes the output read the same.
  if not Terminal.is_terminal(:input) { say(printf.replace_control_chars(reply)) }

  trimmed = reply.trim().lower_ascii()
  if trimmed is "quit" | "q" | "exit" { none } else { trimmed }
}
