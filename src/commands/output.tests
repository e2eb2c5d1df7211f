// Reads back what the commands print.
import server/scenarios { CommandResult, run_command }

pub fn failure(exit_code: u8, message: Str) -> CommandResult {
  CommandResult { exit_code, stderr: "spoilers: {message}\n" }
}

pub const unseen_note = "spoilers: note: a write that leaves the bytes as they were isn't seen\n"

pub fn number(word: Str) -> Int {
  digits = word.trim_prefix("0x")
  digits.parse_digits(if digits == word { 10 } else { 16 }) else panic("it's a number")
}

// Returns the variables of .data that a plan calls written, in order of name.
pub fn written_in(plan: Str) -> List<Text> {
  rows = plan.lines().filter(line => line.contains(" .data ") and line.contains(" written "))
  rows.map(row => "{row.cut_last(' ').1 else ""}").sorted()
}

// Returns the copies that a plan expects to leave, if it has a layout.
pub fn estimate_for(options: Str) -> Int? {
  (_, rest) = run_command("plan store.so --hints hints{options}").stdout.cut_text("leave about ")
  (try rest).cut(' ').0.to_int()
}
