// Puts a drawn library, its hints and drawn helpers on the simulated machine.
import server/scenarios { write_file }
import ../drawing { Slot, laid_out }
import ../samples { Sample }
import ./machine { start_in_family }

type Length = Int where 1 <= it <= 6000
type Power = Int where 0 <= it <= 13
pub type Order = first | last  // where a `constant` line comes, if there's a `changes` line too
pub data HintedVariable { gap: u8, size: Length, is_hinted: Bool, constant: Order?, stated: Power? }
pub type HintedVariables = List<HintedVariable> where it.size <= 20

pub fn HintedVariable.clue(self) -> Str {
  if @is_hinted and @constant != :last { return "changes" }
  if @constant is none { "" } else { "constant" }
}

pub table State | letter: Str {
  copied        | "c"
  shared        | "s"
  forked        | "f"
  swapped       | "w"
  untouched     | "."
}

pub type Family = Int where 0 <= it <= 2

// It has the states of pages 1 to 6.
pub data Helper { family: Family, states: [State; 6] }
pub type Helpers = List<Helper> where 1 <= it.size <= 4

pub fn start_all(helpers: [Helper]) {
  for at, helper in helpers {
    start_in_family(helper.family, 20 + at, helper.states.map(state => state.letter).join(""))
  }
}

// Writes a library that has as many of these variables as fit, and its hints. Returns those.
pub fn write_drawn(drawn: [HintedVariable]) -> List<(Text, Int, Int)> {
  variables = laid_out(drawn.map(each => Slot { gap: each.gap, size: each.size }))
  var hint_text = ""
  for at, each in drawn[..variables.size] {
    if each.constant == :first { hint_text.add("constant v{at}\n") }
    if each.is_hinted { hint_text.add("changes v{at}\n") }
    if each.constant == :last { hint_text.add("constant v{at}\n") }
    if each.stated is some(power) { hint_text.add("align v{at} {1 << power}\n") }
  }

  write_file("store.so", Sample { variables }.bytes())
  write_file("hints", hint_text)
  variables
}
