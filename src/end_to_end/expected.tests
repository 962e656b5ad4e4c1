// What a run should give, to the byte. The other files in this folder each run the real main on a
// simulated machine, for one topic.
import server/scenarios { CommandResult }

// A run that prints a layout. `placed` is a count such as "2 of 3", and `rows` is the table.
pub fn printed(
  placed: Str,
  rows: Str,
  missed: Str = "(nobody)",
  waiting: Str = "(nobody)",
) -> CommandResult {
  stdout = """
    STALL ASSIGNMENT ({placed} placed)
    {rows}

    MISSED FIRST CHOICES
    {missed}

    WAITING LIST
    {waiting}

    """
  CommandResult { stdout }
}

pub fn mistake(message: Str) -> CommandResult {
  CommandResult { exit_code: 1, stderr: "stalls: {message}\n" }
}
