// The command line. README.md says how it's used.
import cli
import io
import system
import unix { FileInfo }
import ./blocks { Blocks }
import ./compare { Differences }
import ./elf { Library }
import ./hints { Hints }
import ./layout { TooLarge }
import ./maps { FileIdentity }
import ./pagemap
import ./proc { Original, Pid, Survey }
import ./regroup
import ./report
import ./suspects { CopiedPage }

// Finds the variables that may be keeping a library's pages from being shared.
type Command =
  | pages(library: cli.File, Pages)  // list the copied pages, and the suspects on each
  | hints(library: cli.File, Draft)  // print a hint for each variable that's seen to have changed
  | plan(library: cli.File, Plan)    // propose a layout, and estimate what it would save

data Pages {
  hints: cli.File?,  // a file that says which variables change
  compare: Bool,     // count the processes in which each variable differs from the library's file
  pids: List<Pid>,   // measure this process, and not all that have loaded the library
}

data Draft {
  hints: cli.File?,  // leave out the variables that this file already says change
  pids: List<Pid>,   // measure this process, and not all that have loaded the library
}

data Plan {
  hints: cli.File?,  // a file that says which variables change, needed without --compare
  compare: Bool,     // also take each variable that differs from the library's file to change
  pids: List<Pid>,   // measure this process, and not all that have loaded the library
} where compare or hints is not none, "--hints is needed"

Command is cli.Cli
Plan is cli.Cli { pids as "-p --pid PID" }
Pages is cli.Cli { pids as "-p --pid PID" }
Draft is cli.Cli { pids as "-p --pid PID" }

table Trouble  | exit_code: u8 {
  not_measured | 1
  bad_input    | 2
  output_lost  | 3
}

data Failure { trouble: Trouble, message: Text }

// The library's file, and which one it is.
data Opened { file: io.File, identity: FileIdentity }

// All comes from one open file, so that a rebuild can't give one file's symbols or bytes to
// another's pages.
fn read_library(named: cli.File) -> (Library, Opened) {
  claim if succeeds { result.0.has_symbols_in_sections() }

  file = io.open(named.path())
  stat = file.stat()
  path = match FileInfo.real_path_of(file.handle) {
    :ok(found) => found
    :failed(reason) => fail file.error(reason)
  }

  library = elf.parse(file.size(), (offset, size) => {
    file.read_exact(offset, size) else fail elf.Problem.truncated
  })

  // A stat's numbers are unsigned, and an Int holds their bits.
  identity = FileIdentity { device: u64.wrap(stat.device), inode: u64.wrap(stat.inode), path }
  (library, Opened { file, identity })
}

fn open_library(named: cli.File) -> (Library, Opened) {
  claim if succeeds { result.0.has_symbols_in_sections() }

  read_library(named) catch e {
    message = match e {
      io.Error(error) => error.unquoted()
      elf.Problem(problem) => "{named.text()}: {problem.message}"
    }

    fail Failure { trouble: :bad_input, message }
  }
}

fn read_hints(hints_file: cli.File?, blocks: Blocks) -> Hints {
  named = hints_file else return Hints {}
  hints.parse(io.read_text(named.path()), blocks) catch e {
    message = match e {
      io.Error(error) => error.unquoted()
      hints.BadHint(bad) => "{named.text()}:{bad.line_number}: {bad.problem.message}"
    }

    fail Failure { trouble: :bad_input, message }
  }
}

fn print_note(note: Str) { io.print_error("spoilers: note: {note}") }

// A process that the user chose has to be measured. Others are left out, with a note.
fn measure(
  chosen: [Pid],
  opened: Opened,
  library: Library,
  blocks: Blocks,
  compares: Bool,
) -> Survey {
  file = opened.identity
  original: Original? = if compares { Original { file: opened.file, blocks } } else { none }
  survey = proc.survey(chosen, file, library, original) catch e {
    message = match e {
      io.Error(error) => error.unquoted()
      proc.Unreadable(unreadable) => unreadable.message
    }

    fail Failure { trouble: :not_measured, message }
  }

  if not chosen.is_empty() and survey.omitted.first() is some((pid, reason)) {
    fail Failure { trouble: :not_measured, message: "process {pid} {reason.message}" }
  }

  for note in report.caveats(survey, library) { print_note(note) }
  if survey.loads.is_empty() {
    fail Failure { trouble: :not_measured, message: "found no process that has loaded {file.path}" }
  }

  survey
}

fn hint_what_differs(
  edit given: Hints,
  differences: Differences,
  blocks: Blocks,
  notes_missed: Bool,
) {
  // A variable is taken to change if it differs and has a name. Every other hint stands.
  claim identical(given, Hints { ..old given, behaviors: given.behaviors })
  claim every at, block in blocks.all {
    if differences.by_block.has(at) and hints.first_label(block) is not none {
      given.behaviors.get(at) == :changes
    } else {
      given.behaviors.get(at) == (old given).behaviors.get(at)
    }
  }

  missed = differences.named_missed_by(given, blocks)
  if notes_missed and not missed.is_empty() { print_note(report.missed_variables(missed, blocks)) }
  given.state(missed, :changes)
}

// What a command does about the processes' memory.
type Comparison =
  | skipped
  | reported
  | taken_as_hints  // each variable that differs is taken to change

// What every command starts from.
data Findings {
  library: Library,
  blocks: Blocks,
  hints: Hints,
  survey: Survey,
  pages: List<CopiedPage>,
}

fn examine(
  named: cli.File,
  hints_file: cli.File?,
  chosen: [Pid],
  comparison: Comparison,
) -> Findings {
  (library, opened) = open_library(named)
  blocks = Blocks.of(library)
  var given = read_hints(hints_file, blocks)
  survey = measure(chosen, opened, library, blocks, compares: comparison != :skipped)
  if comparison == :taken_as_hints and survey.differences is some(differences) {
    hint_what_differs(edit given, differences, blocks, notes_missed: hints_file is not none)
  }

  owners = pagemap.copies_by_owner(survey.loads)
  pages = suspects.copied_pages(owners, survey.page_size, blocks, library, given)
  Findings { library, blocks, hints: given, survey, pages }
}

fn list_pages(named: cli.File, options: Pages) -> Text {
  claim if not options.compare { proc.read_memory never called }

  comparison: Comparison = if options.compare { :reported } else { :skipped }
  found = examine(named, options.hints, options.pids, comparison)
  report.costly_pages(found.survey, found.pages, found.blocks, found.library)
}

fn draft_hints(named: cli.File, options: Draft) -> Text {
  found = examine(named, options.hints, options.pids, :reported)
  differences = found.survey.differences else panic("memory was compared")
  report.drafted_hints(found.survey, differences, found.pages, found.blocks, found.hints)
}

fn plan_layout(named: cli.File, options: Plan) -> Text {
  claim if not options.compare { proc.read_memory never called }

  comparison: Comparison = if options.compare { :taken_as_hints } else { :skipped }
  Findings { library, blocks, hints: given, survey, pages } =
    examine(named, options.hints, options.pids, comparison)
  unlocked = pagemap.unlocked_copies(survey.loads)
  proposal = regroup.propose(
    blocks, given, unlocked, pages, library, survey.page_size,
  ) catch TooLarge(_) {
    fail Failure {
      trouble: :bad_input,
      message: "with those alignments, the data doesn't fit in memory",
    }
  }

  if report.chance_alignments(proposal, blocks, given, survey.page_size) is some(note) {
    print_note(note)
  }

  report.plan(survey, pages, proposal, blocks, library, given)
}

fn run(command: Command) {
  output = match command {
    :pages(library, options) => list_pages(library, options)
    :hints(library, options) => draft_hints(library, options)
    :plan(library, options) => plan_layout(library, options)
  }

  io.with_stdout(print => print(output)) catch e {
    fail Failure { trouble: :output_lost, message: "the output is incomplete: {e.unquoted()}" }
  }
}

pub fn main() -> u8 {
  command = cli.read<Command>("spoilers") catch e { return cli.report(e) }
  run(command) catch e {
    return io.report(e.trouble.exit_code, "spoilers: {system.unquoted_line(e.message)}")
  }

  0
}
