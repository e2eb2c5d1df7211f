# Reviews

Bugs 1, 5, 6 and 7 below have since been fixed, and 2, 3 and 4 still stand. So do the gaps, except
that it's now a rule that a constant that the loader writes stays `written`.

## 2027-01-09, at 525be72

Four bugs were seen. Each library below was built with `cc -shared -fPIC`, and loaded by
example/helper.c, which calls its `browse`.

### Bugs, worst first

**1. A process that maps shared memory over a buffer in .bss is left out, with no note.**

    #include <stdlib.h>
    #include <sys/mman.h>
    int counter = 1;
    char ring[4096] __attribute__((aligned(4096)));
    void browse(void) {
      counter++;
      if (getenv("IPC"))
        mmap(ring, 4096, PROT_READ | PROT_WRITE, MAP_SHARED | MAP_ANONYMOUS | MAP_FIXED, -1, 0);
    }

- Input: start one helper plainly and two with `IPC=1`, and run `pages`.
- Right: 3 processes and 6 copies, since smaps shows 8 KiB copied in each, and README.md says that it
  measures every process that has loaded the library. At the least, a note on the two left out.
- Seen: `Measured 1 process: 2 private copies of 2 pages`, and no note on them. With `--pid` for
  either, it says `process N hasn't loaded the library`, which is false.
- A library that moves part of its .data to anonymous memory with `mremap`, as one might for huge
  pages, is lost too. With three such helpers, it `found no process that has loaded` the library.

**2. A space in a source file's name makes `hints` and `plan` take minutes.**

    awk 'BEGIN { for (i = 0; i < 20000; i++) print "static int v" i ";"
      print "void browse(void) {"; for (i = 0; i < 20000; i++) print "v" i "++;"; print "}" }' \
      > "game state.c"
    awk 'BEGIN { for (i = 0; i < 180000; i++) print "int other_" i ";" }' > rest.c

- Input: link both files, start one helper, run `hints`, and give its draft to `plan --hints`. That's
  200,000 variables, the size that README.md times.
- Right: about 0.1 s each, which is what they take if the file is called game_state.c.
- Seen: 147 s for `hints`, and 149 s for `plan`. With only 2,000 statics in that file, each takes
  14 s. `plan --compare` still takes 0.1 s.

**3. A read-only table that the loader copies into a program is only `relocated` on its first page.**
The last ticket's closing note suspected this.

- Input: a library has `const int table[5000] = {1, 2, 3};`. A program that's linked to it reads
  `table[argc]` and sleeps, so it has a copy relocation in .data.rel.ro. Run each command on the
  program.
- Right: `table` is `relocated` on all six of its pages, and they're all explained. README.md gives
  that clue "if the loader writes to it", and the loader writes all of it.
- Seen: it has no clue on five of them. For four, `pages` says `No hint or relocation explains this
  page`, `plan` counts them as unexplained, and `hints` says that each `was copied, but no difference
  was seen`. README.md tells the user to look for a lock there. The counts are right.

**4. Untouched pages count as copies if they're watched for writes with userfaultfd.**

- Input: the library has `char arena[1 << 20] __attribute__((aligned(4096)))`, which it never reads or
  writes. `browse` opens a userfaultfd with `UFFD_FEATURE_WP_UNPOPULATED | UFFD_FEATURE_WP_ASYNC`,
  registers `arena` with `UFFDIO_REGISTER_MODE_WP`, and protects it with `UFFDIO_WRITEPROTECT`, as a
  garbage collector might. Start one helper, and run `pages`.
- Right: 2 copies. Rule 1 of NOTES.md says that a page that nobody touched is never reported as
  copied. smaps shows 0 KiB in RAM for `arena`, and the machine had no swap.
- Seen: `258 private copies of 258 pages, costing 1,032 KiB`, with no note.

### Known gaps that could hurt, for the owner to decide

Each was tried, with three helpers or three families.
- **A lock beside a counter makes `plan --compare` promise too much.** The lock was taken and
  released, so it's `quiet`, and `hints` has no comment on its page. The estimate was 6 copies, and
  the script left 9, with no warning but the note that every comparison prints.
- **A wrong `constant` can go unnoticed without `--compare`.** With `changes *_sold` and
  `constant *_views`, the example's estimate was 18, and the script left 21. Nothing said that a hint
  was wrong, since each such page also has a table that could be blamed.
- **Forked helpers can be badly undercounted.** Three families each wrote 100 pages of .bss before
  they forked, and none of those counted, though a note says so. With address randomization off, their
  other 36 copies counted as 12, and the notes were just the same.
- **A drafted line can undo a true `constant`.** A global `state` differed, and the draft's
  `changes state` overrode `constant n1.c:state`. The comment says "also names 1 more", but no hint
  can name the global alone, so the `constant` line has to be moved after it.
- **Hinted tables can hide all the savings.** Five counters, each beside a table of 20,000 bytes
  that's written only in its middle, gave 36 copies and no layout.
- **The order recipe drops a hinted alignment without a warning.** `action_sold` got 0x95b0 in spite
  of `align action_sold 64`. README.md says so, but `awk` doesn't.
- **A constant that the loader writes stays `written`,** as `store_name` does. That departs from the
  ticket, and is the open question in NOTES.md.

These two aren't in README.md:
- **A library that's overwritten in place isn't seen as replaced.** After `cp new.so libstore.so`,
  the old helpers were measured with the new names and no note, and `hints` drafted a variable that
  they never had. Replacing it with `mv` gets the note.
- **`hints --hints FILE >> FILE` can lose its first line.** If FILE ends in a comment with no
  newline, that line joins the comment.

### What else was tried, with nothing wrong

- 1,600 drawn libraries with right hints, including `constant` and `align`. They mixed 22 build
  options, such as LTO, `-mcmodel=medium`, `-z norelro`, packed relocations and larger maximum pages.
  Of the 1,142 that got a layout, each ran once it was relinked by the script, and gave the savings
  (768) or a warning (374).
- Drafting and planning for libraries in Go, Rust and C++, and for a .bss of 16 GiB. Reading some
  2,400 of the system's ELF files.
- Hints with a byte order mark, CRLF, tabs, backslashes, huge alignments, and from a pipe. Names with
  `#`, `*`, `$` and accents. A file name that has `, ` in it gets a needless warning from
  check-layout.awk, but nothing worse.
- A library that's cut short, renamed over, or reached by a link. 300 runs among helpers that were
  starting and ending, and 300 on one that kept changing its mappings.
- A stripped object's one-byte counter, for which check-layout.awk warned as README.md says.

Not tried: real swap, btrfs or overlayfs, text relocations, 32-bit libraries, and any user but root.

## 2027-01-09, a second review, at df3744f

Three more bugs were seen. The code is as it was, so the four above still stand. Each library below
was built with `cc -shared -fPIC -fdata-sections -fuse-ld=bfd`, and loaded by example/helper.c.

### Bugs, worst first

**5. README.md's command for the script moves `__bss_start` past the variables, so a library that
uses it runs differently.** This is session.c, beside example/store.c:

    #include <stdio.h>
    #include <string.h>
    #include "store.c"
    __attribute__((visibility("hidden"))) extern char __bss_start[], _end[];
    __attribute__((constructor)) static void new_session(void) {
      action_views = 7;
      memset(__bss_start, 0, _end - __bss_start);
      fprintf(stderr, "views: %ld\n", action_views);
    }

- Input: plan with `changes *_sold` and `changes *_views`, and follow "By a script" in README.md:
  `cc $flags -Wl,-T,layout.ld -o libplaced.so session.c`.
- Right: it prints `views: 0`, as it did before. Rule 8 of NOTES.md says that a library that's
  relinked as README.md says runs as it did.
- Seen: `views: 7`, and neither `awk` warns. `nm` shows `__bss_start` after every variable of .bss. A
  garbage collector that finds its roots that way would miss them all.
- It's right if `-Wl,-T,layout.ld` comes after the source file. The drawn tests put it there, and
  README.md puts it first. In a copy of test/drawn.sh with README.md's order, a helper died for 9 of
  the 150 seeds, such as 45, 57 and 61.

**6. For helpers that lock their memory, `plan` promises 90% and the script saves nothing.**

    awk 'BEGIN { print "#include <sys/mman.h>"
      for (i = 0; i < 40; i++) print "int count" i " = 1; char table" i "[3000] = {1};"
      print "void browse(void) { mlockall(MCL_CURRENT);"
      for (i = 0; i < 40; i++) print "count" i "++;"; print "}" }' > locked.c

- Input: start three helpers, plan with `changes count*`, and apply the script. An audio helper might
  call `mlockall` like this. The hint is right, and `hints` has nothing to add to it.
- Right: no savings promised, or a warning, since the kernel copies every writable page that's
  locked, wherever the variables are. Rule 9 says that the script saves at least the estimate, or
  there's a warning.
- Seen: 93 copies, `would leave about 9 copies, saving 336 KiB (90%)`, and 93 copies after relinking.
  There's no note, and neither `awk` warns. `--compare` promises the same. Without the `mlockall`,
  relinking does leave 9.

**7. Buffers of less than a page, which only one helper writes, hide the savings for all the rest.**

    awk 'BEGIN { print "#include <stdlib.h>"
      for (i = 0; i < 40; i++) print "char names" i "[3000]; long count" i ";"
      print "char gap[8192];"
      for (i = 0; i < 40; i++) print "char buffer" i "[4088];"
      print "void browse(void) {"
      for (i = 0; i < 40; i++)
        print "count" i "++; if (getenv(\"GPU\")) buffer" i "[0] = buffer" i "[4087] = 1;"
      print "}" }' > roles.c

- Input: start one helper with `GPU=1` and nine without, and plan with `changes count*` and
  `changes buffer*`, or with `--compare`.
- Right: a layout that gathers the counters, which is the job that SPEC.md gives. Declaring them
  together by hand takes 351 copies to 61. No buffer shares a page with a counter, and no alignment is
  stated, so the exceptions in rule 7 and in README.md's limits don't apply.
- Seen: `Regrouping isn't expected to save anything, so no layout is proposed.`
- With buffers of 3,000 bytes, the layout puts one counter after each buffer, and takes 340 copies to
  310, where 50 is possible. With buffers of 5,000 bytes, it finds the savings: 352 to 62.

### Gaps that could hurt, for the owner to decide

Each was tried, and none is in README.md.
- **Huge pages in .bss make true hints look wrong.** Forty counters lay among 8 MB of untouched
  tables, with `MADV_HUGEPAGE`. The 3,132 copies were real, but `plan` estimated 3,015 where the script
  left 6. With the tables rightly hinted `constant`, it said that `a hint must be wrong` on 1,003
  pages. A kernel whose huge pages are set to `always` should do this unasked, which wasn't tried.
- **A second `--hints` silently replaces the first.** With `align action_sold 256` in the first file,
  the plan put it at 0xb578. The first file needn't even exist.
- **Helpers that still run the last version get no note, if the upgrade changed a link.** Two had
  loaded libv.so.1, which was then pointed from libv.so.1.0 to libv.so.1.1, and the old file was
  removed. `pages libv.so.1` measured only the one new helper. Nor can a deleted library be given as
  /proc/PID/map_files/RANGE, which the program's limits refuse.
- **With gold, a static can get another file's name.** An object went through `strip -g`, and was
  linked after ui.c. Its `hits` was drafted as `ui.c:hits`, and with GNU ld as `v.o:hits`.

### What else was tried, with nothing wrong

- The other drawn scripts with README.md's order of flags. They all pass once no library uses
  `__bss_start`. `_edata` stays where it should.
- The script with sorted sections, `--emit-relocs`, `-nostartfiles`, `-mcmodel=large`, a fixed base,
  `-fsanitize=undefined` and versioned symbols. Each gave the savings or a warning.
- Both recipes on 200,000 variables, in under 5 s a step. Measuring 300,000 variables with 900,000
  relocations and a name of 20,000 characters, in under a second. Drafting for 20,000 changing statics
  of one name takes 6 s, which grows as the square of their number.
- 2,040 names with control characters, every Unicode space and format character, and bad UTF-8.
  `plan` accepted the draft, and a second draft was empty.
- A static 32-bit program, text relocations, a library on tmpfs, a path with a newline or bad UTF-8,
  a helper under valgrind, a zombie, and huge pages across a fork.
- Closed or full standard streams, an ignored SIGCHLD, no `dd`, and piping `hints` into `plan`.

Not tried: real swap, page merging (KSM), btrfs or overlayfs, a 32-bit shared library, and any user
but root.
