# Notes

## Rules that must always hold
README.md's limits say where the program is known to fall short of these.

1. **Processes.** Only processes that loaded this very file are measured, each once. A process that
   has loaded it is measured, or the user is told why not, so long as enough is left to suspect a
   load. A page where other memory can be seen to have taken its place is never counted or compared.
2. **No harm.** No process is changed, and no value from its memory is shown or stored. No page is
   mapped into it, except that one that leaves RAM just after its flags were read may be brought
   back. Without `hints` or `--compare`, no process's memory is read.
3. **Copies.** A page that's still shared with the file, or that nobody touched, is never reported
   as copied, and no hint changes a count of today's copies. A copy that one family of forked
   processes shares is never counted twice, unless two of them share all their memory, as after
   vfork.
4. **Suspects.** A variable is listed on every copied page that it touches, and on no other, even if
   it's hinted `constant`. Being there never makes it more than a suspect. Equal bytes never make it
   less, and a hint about it still stands.
5. **Constants.** A `constant` line counts for a variable only if the names that it matches cover
   all of its bytes. It only speaks of the library's code, so a constant that the loader writes to
   is `relocated` and `written`.
6. **Differences.** A variable is said to differ only if a byte of its own does, and the loader
   didn't write that byte. A draft names every differing variable that has a name and that the given
   hints missed, and `plan` always accepts it.
7. **Layouts.** A layout has every variable once, with its size and its alignment, and no two
   overlap. The alignment is kept even for a variable among bytes that have no name. It's lowered
   only where an `only` hint allows it, and never below one that's stated.
8. **Promised savings.** If the hints are right, the same writes on the proposed layout save at
   least what the estimate says. So does relinking by the script, or there's a warning that it may
   not. Where forked processes still share copies, the estimate is only rough. It counts on no
   saving in a process that has locked any of the library's data, and a note says that the savings
   may fall short.
9. **Found savings.** A large variable that's written in a few places doesn't hide the savings from
   regrouping the others, unless a stated alignment stands in the way, or it's hinted and begins or
   ends on a copied page that also has a counter. Nor do variables of any size that only some
   processes write hide the savings from gathering those that all of them write, unless they share a
   copied page today.
10. **Relinking.** A library that's relinked as README.md says runs as it did before. What was
    writable stays writable, and what was made read-only still is. `__bss_start` and `_end` still
    enclose all of .bss, and if the script's flag is elsewhere on the command line, they do or there's
    a warning. Each way keeps the stated alignments, or README.md says beside it that it doesn't, and
    what to do.

## Other rules

### Processes
- `--pid` takes a thread's ID for its process, which counts once however often it's named.
- A process that can't be inspected, ends midway or runs an older copy of the library is left out
  with a note, or is an error if `--pid` named it. So is one whose memory is to be compared, if the
  kernel refuses any of it. Then neither its copies nor its differences count.
- A process that has loaded the library twice is charged for both loads. It differs if either does,
  and then counts once.
- A load that has lost pages is measured if it has code, and two mappings of the file that are each
  within a segment, not both of them code, and none that runs on into another segment. If it lacks
  just one of those three, it gets the note that too little is left. A page that was only unmapped
  has no copy, and gets no note.
- A process has locked the library's data if it has locked any page of a writable segment, even one
  that the loader made read-only, or with `MCL_ONFAULT`. Locking other memory that's in the
  library's place doesn't count.

### Variables
- Thread-local variables aren't listed.
- Bytes with no symbol are listed as `(unnamed)`, and keep their room in a layout. But a gap that
  the next variable's alignment explains is padding, unless it's relocated, a symbol points into it,
  or the library is stripped. Padding has no row, so a page that only differs there may get the
  comment that no difference was seen.
- The alignment that a variable's address suggests is the largest power of two that divides it, up
  to its section's alignment.
- No hint can name a symbol that has no size, as assembly can have, or one whose name is empty. A
  variable that has no other name is drafted as unnamed bytes, `plan --compare` doesn't take it as
  hinted, and `constant *` passes over it.
- A library counts as stripped if it has no symbol table, or if that names no static variable. If
  it has lost its source files' names, only the C runtime's `completed` flag shows that it isn't.
- A variable that's hidden, and not static, only has its file's name if lld linked it. gold's table
  can't tell one that a version script hid from a static of the last file, unless that's the C
  runtime's, as it usually is.
- A relocation writes one word, or two for a thread-local variable's descriptor, or all of a
  variable that's copied into a program. With no relocation, the loader also writes the values in
  .dynamic, and the first three words of .got.plt if it has slots. A suspect is only `relocated` on
  the pages where the loader writes to it.

### Layouts and estimates
- A variable stays in its section. The sections that the loader makes read-only keep their order.
  A layout leaves out code and read-only data, and takes it that any after the data move to make
  room.
- The estimate takes each family's writes apart. It takes a process to write only the parts of a
  variable on pages that it had copied.
- The estimate keeps all of a locked process's copies, in every load, and the forked ones that it
  shares. The layout is the one for the other copies, though a variable is still called `written`
  for being a suspect on a page that only such a process copied.
- A layout has gaps beyond what alignment needs only if they lower the estimate, and either a
  variable of more than a page was written, or the processes haven't all copied the same pages.
- If it lowers the estimate, the written variables are ordered by who copied their pages, and those
  that the most did are nearest to where .data meets .bss.
- Applying a plan that has no layout changes nothing.
- If names clash, both ways of applying a plan warn even if the variables are all quiet. They still
  write the linker's input, and exit with 0.
- The script keeps a stated alignment even in what the loader makes read-only. If that moves the
  variable, it warns that this may cost a page.

### Drafts
- In a drafted name, these become `?`: a space, `#`, `*` and whatever isn't safe to print. So does a
  backslash if the name then has a `?`, as it would be an escape there. "Also names" counts all the
  other variables that match, whether or not they differ or are hinted. `plan --compare` doesn't
  take those others as hinted.
- A page gets the comment that no difference was seen by its own bytes and the given hints alone. So
  it can have part of a variable that differs on another page.

### Notes and errors
- There's a note if a family still shares a copy, and one if a load that has relatives has any page
  in swap. The note on pages that weren't compared counts each once for every load that has it in
  swap.
- A library that was only linked to allow text relocations gets no note about them.
- The note that suggests `only` goes by a variable's old address, and gives all of its names. It
  takes in any that the plan calls written, hinted or not, whose alignment is above what's stated.
- The plan's line on unexplained pages only speaks of constants if some variable is still hinted so,
  after any later lines and `--compare`.
- A malformed line that begins with `constant` gets an error that gives just that form. Any other
  gets all three.
