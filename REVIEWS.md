# Reviews

## 2027-01-09, at 525be72

Four bugs were seen. Each library below was built with `cc -shared -fPIC`, and loaded by
example/helper.c, which calls its `browse`.

### Bugs, worst first

**1. A process that maps shared memory over a buffer in .bss is left out, with no note.**

    #include <stdlib.h>
    #include <sys/mman.h>
    int counter = 1;
    char ring[4096] __attribute__((aligned(4096)));
    void browse(void) {
      counter++;
      if (getenv("IPC"))
        mmap(ring, 4096, PROT_READ | PROT_WRITE, MAP_SHARED | MAP_ANONYMOUS | MAP_FIXED, -1, 0);
    }

- Input: start one helper plainly and two with `IPC=1`, and run `pages`.
- Right: 3 processes and 6 copies, since smaps shows 8 KiB copied in each, and README.md says that it
  measures every process that has loaded the library. At the least, a note on the two left out.
- Seen: `Measured 1 process: 2 private copies of 2 pages`, and no note on them. With `--pid` for
  either, it says `process N hasn't loaded the library`, which is false.
- A library that moves part of its .data to anonymous memory with `mremap`, as one might for huge
  pages, is lost too. With three such helpers, it `found no process that has loaded` the library.

**2. A space in a source file's name makes `hints` and `plan` take minutes.**

    awk 'BEGIN { for (i = 0; i < 20000; i++) print "static int v" i ";"
      print "void browse(void) {"; for (i = 0; i < 20000; i++) print "v" i "++;"; print "}" }' \
      > "game state.c"
    awk 'BEGIN { for (i = 0; i < 180000; i++) print "int other_" i ";" }' > rest.c

- Input: link both files, start one helper, run `hints`, and give its draft to `plan --hints`. That's
  200,000 variables, the size that README.md times.
- Right: about 0.1 s each, which is what they take if the file is called game_state.c.
- Seen: 147 s for `hints`, and 149 s for `plan`. With only 2,000 statics in that file, each takes
  14 s. `plan --compare` still takes 0.1 s.

**3. A read-only table that the loader copies into a program is only `relocated` on its first page.**
The last ticket's closing note suspected this.

- Input: a library has `const int table[5000] = {1, 2, 3};`. A program that's linked to it reads
  `table[argc]` and sleeps, so it has a copy relocation in .data.rel.ro. Run each command on the
  program.
- Right: `table` is `relocated` on all six of its pages, and they're all explained. README.md gives
  that clue "if the loader writes to it", and the loader writes all of it.
- Seen: it has no clue on five of them. For four, `pages` says `No hint or relocation explains this
  page`, `plan` counts them as unexplained, and `hints` says that each `was copied, but no difference
  was seen`. README.md tells the user to look for a lock there. The counts are right.

**4. Untouched pages count as copies if they're watched for writes with userfaultfd.**

- Input: the library has `char arena[1 << 20] __attribute__((aligned(4096)))`, which it never reads or
  writes. `browse` opens a userfaultfd with `UFFD_FEATURE_WP_UNPOPULATED | UFFD_FEATURE_WP_ASYNC`,
  registers `arena` with `UFFDIO_REGISTER_MODE_WP`, and protects it with `UFFDIO_WRITEPROTECT`, as a
  garbage collector might. Start one helper, and run `pages`.
- Right: 2 copies. Rule 1 of NOTES.md says that a page that nobody touched is never reported as
  copied. smaps shows 0 KiB in RAM for `arena`, and the machine had no swap.
- Seen: `258 private copies of 258 pages, costing 1,032 KiB`, with no note.

### Known gaps that could hurt, for the owner to decide

Each was tried, with three helpers or three families.
- **A lock beside a counter makes `plan --compare` promise too much.** The lock was taken and
  released, so it's `quiet`, and `hints` has no comment on its page. The estimate was 6 copies, and
  the script left 9, with no warning but the note that every comparison prints.
- **A wrong `constant` can go unnoticed without `--compare`.** With `changes *_sold` and
  `constant *_views`, the example's estimate was 18, and the script left 21. Nothing said that a hint
  was wrong, since each such page also has a table that could be blamed.
- **Forked helpers can be badly undercounted.** Three families each wrote 100 pages of .bss before
  they forked, and none of those counted, though a note says so. With address randomization off, their
  other 36 copies counted as 12, and the notes were just the same.
- **A drafted line can undo a true `constant`.** A global `state` differed, and the draft's
  `changes state` overrode `constant n1.c:state`. The comment says "also names 1 more", but no hint
  can name the global alone, so the `constant` line has to be moved after it.
- **Hinted tables can hide all the savings.** Five counters, each beside a table of 20,000 bytes
  that's written only in its middle, gave 36 copies and no layout.
- **The order recipe drops a hinted alignment without a warning.** `action_sold` got 0x95b0 in spite
  of `align action_sold 64`. README.md says so, but `awk` doesn't.
- **A constant that the loader writes stays `written`,** as `store_name` does. That departs from the
  ticket, and is the open question in NOTES.md.

These two aren't in README.md:
- **A library that's overwritten in place isn't seen as replaced.** After `cp new.so libstore.so`,
  the old helpers were measured with the new names and no note, and `hints` drafted a variable that
  they never had. Replacing it with `mv` gets the note.
- **`hints --hints FILE >> FILE` can lose its first line.** If FILE ends in a comment with no
  newline, that line joins the comment.

### What else was tried, with nothing wrong

- 1,600 drawn libraries with right hints, including `constant` and `align`. They mixed 22 build
  options, such as LTO, `-mcmodel=medium`, `-z norelro`, packed relocations and larger maximum pages.
  Of the 1,142 that got a layout, each ran once it was relinked by the script, and gave the savings
  (768) or a warning (374).
- Drafting and planning for libraries in Go, Rust and C++, and for a .bss of 16 GiB. Reading some
  2,400 of the system's ELF files.
- Hints with a byte order mark, CRLF, tabs, backslashes, huge alignments, and from a pipe. Names with
  `#`, `*`, `$` and accents. A file name that has `, ` in it gets a needless warning from
  check-layout.awk, but nothing worse.
- A library that's cut short, renamed over, or reached by a link. 300 runs among helpers that were
  starting and ending, and 300 on one that kept changing its mappings.
- A stripped object's one-byte counter, for which check-layout.awk warned as README.md says.

Not tried: real swap, btrfs or overlayfs, text relocations, 32-bit libraries, and any user but root.
