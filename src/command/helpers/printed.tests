// What the command prints.
import server/scenarios { CommandResult }

pub fn refusal(message: Str) -> CommandResult {
  CommandResult { exit_code: 2, stderr: "viewcheck: {message}\n" }
}
