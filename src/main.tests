// What the command line refuses. The tests of what each command does are in commands/.
import server/scenarios { run_command, write_file }
import ./commands/machine { start_changed, store, with_machine, write_library }
import ./commands/output { failure }

test "refuses a library, a hint or an option that's wrong" with scenarios {
  with_machine(() => {
    write_file("notes", "hello")
    expect run_command("pages notes") == failure(2, "notes: it isn't an ELF file")
    expect run_command("pages nothing") == failure(2, "nothing: no such file or folder")
    expect run_command("pages store.so --hints notes") == failure(
      2,
      "notes:1: expected `changes NAME`, `constant NAME` or `align NAME BYTES`, which may end with `only`",
    )
    write_file("hints", "changes frames\nalign frames {each("3 only", "4 exactly")}\n")
    refused = run_command("plan store.so --hints hints")
    expect refused.exit_code == 2 and refused.stderr.starts_with("spoilers: hints:2: ")
    expect run_command("pages store.so -p 0").exit_code == 2
  })
}

test "every command refuses a `constant` line that's wrong, and gives its number" with scenarios {
  with_machine(() => {
    write_library(store)
    start_changed(1, 20, "ccsc..", [])
    (line, message) = each(
      ("constant", "expected `constant NAME`"),
      ("constant prices 64", "expected `constant NAME`"),
      (
        "const x",
        "expected `changes NAME`, `constant NAME` or `align NAME BYTES`, which may end with `only`",
      ),
      ("constant no_such_thing", "no writable variable has that name"),
    )

    write_file("hints", "changes frames\n{line}\n")
    expect run_command("{each("pages", "hints", "plan")} store.so --hints hints")
      == failure(2, "hints:2: {message}")
  })
}

test "`hints` has the errors of `pages`" with scenarios {
  with_machine(() => {
    write_file("wrong", "changes nothing\n")
    arguments =
      each("nothing", "wrong", "store.so --hints wrong", "store.so -p 99", "store.so -p 0")
    run = run_command("hints {arguments}")
    expect run.exit_code != 0 and run == run_command("pages {arguments}")
  })
}
