// What a run should give, to the byte. The other files in this folder each run the real main on a
// simulated machine, for one topic.
import server/scenarios { CommandResult }

// A run that prints a layout. `placed` is a count such as "2 of 3", and `rows` is the table.
pub fn printed(
  placed: Str,
  rows: Str,
  missed: Str = "(nobody)",
  waiting: Str = "(nobody)",
) -> CommandResult {
  stdout = """
    STALL ASSIGNMENT ({placed} placed)
    {rows}

    MISSED FIRST CHOICES
    {missed}

    WAITING LIST
    {waiting}

    """
  CommandResult { stdout }
}

pub fn mistake(message: Str) -> CommandResult {
  CommandResult { exit_code: 1, stderr: "stalls: {message}\n" }
}

pub fn warned(take run: CommandResult, warnings: [Text]) -> CommandResult {
  CommandResult { ..run, stderr: warnings.join("") }
}

pub fn alone_warning(line: Int, product: Str) -> Text {
  "stalls: competing.csv:{line}: warning: \"{product}\" is alone on its line, "
    + "so the line has no effect\n"
}

pub fn unsold_warning(product: Str, file: Str = "competing.csv") -> Text {
  "stalls: {file}: warning: no vendor sells \"{product}\"\n"
}

// The run of `three_in_a_row` and `coffee_and_tea`, if those two products compete.
pub fn kept_apart() -> CommandResult {
  rows = """
    Stall  Vendor      Sells   Got
    A1     Bean There  coffee  choice 1
    A2     (empty)
    A3     Leaf Pot    tea     none of their choices
    """
  missed = """
    Leaf Pot has A3
      Choice 1: A2 is next to a competitor, Bean There (more senior).
    """
  printed("2 of 2", rows, missed)
}
