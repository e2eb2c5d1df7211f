# Notes

## Open questions about the spec
None.

## Rules that must always hold
1. A page that's still shared with the file, or that nobody touched, is never reported as copied.
   A copy that one family of forked processes shares is never counted twice, unless two of them
   share all their memory, as after vfork.
2. A variable is listed on every copied page that it touches, and on no other.
3. A variable is never called more than a suspect for being on a copied page.
4. A proposed layout has every variable once, with its size and its alignment, and no two overlap.
   The alignment is kept even for a variable among bytes that have no name. It's lowered only where
   an `only` hint allows it, and never below one that's stated.
5. If the hints are right, the same writes on the proposed layout save at least what the estimate
   says. Where forked processes still share copies, the estimate is only a rough one. Where a
   process has locked any of the library's data, it counts on no saving in that process, and a note
   says that the savings may fall short.
6. Only processes that loaded this very file are measured, each once, and none of them is changed. A
   process that has loaded it is measured, or the user is told why not, so long as enough is left to
   suspect a load. A page where other memory can be seen to have taken its place is never counted or
   compared.
7. A large variable that's written in a few places doesn't hide the savings from regrouping the
   others, unless a stated alignment stands in the way, or it's hinted and begins or ends on a
   copied page that also has a counter. The flags can't say which of those was written, so the
   estimate may stay cautious there, even if that means no layout. Nor do variables that only some
   processes write, whatever their size, hide the savings from gathering those that all of them
   write. The estimate may stay cautious where they share a copied page today.
8. A library that's relinked as README.md says runs as it did before. What was writable stays
   writable, and what was made read-only still is. `__bss_start` and `_end` still enclose all of
   .bss. If the script's flag is elsewhere on the command line, that holds too, or there's a
   warning.
9. If the hints are right, a library that's relinked by the script saves at least what the estimate
   says, or there's a warning that it may not.
10. A way of applying a plan keeps the stated alignments, or README.md says beside it that it
    doesn't, and what to do.
11. A variable is said to differ only if a byte of its own does, and the loader didn't write that
    byte. Sharing a page with one that differs is never enough.
12. Equal bytes clear nobody. Such a variable stays a suspect, and a hint about it stands.
13. `plan` always accepts what `hints` printed for that library, and it names every differing
    variable that has a name and that the given hints missed.
14. Comparing never changes a process, and never shows or stores a value from its memory. It maps no
    page into it, except that one that leaves RAM just after its flags were read may be brought
    back. Without `hints` or `--compare`, no process's memory is read.
15. A variable that's hinted `constant` is still listed on every copied page that it touches, and no
    such hint changes a count of today's copies. A `constant` line counts for a variable only if the
    names that it matches cover all of the variable's bytes.
16. A constant that the loader writes to, as it does to a table of pointers, stays `relocated` and
    `written`. The hint only speaks of the library's code.

## Other rules
- A symbol table states no alignment. So a hint can state one, and every variable also keeps the
  largest alignment that it could have been compiled with: the largest power of two that divides its
  address, up to its section's alignment. A plain `align` can raise that, but never lower it.
- If `align NAME BYTES only` lines cover every name of a variable, its address no longer counts, and
  its alignment is the largest that any `align` line states for it. Otherwise they're plain lines.
- The note that suggests `only` goes by a variable's old address, and gives all of its names. It
  takes in any that the plan calls written, hinted or not, whose alignment is above what's stated.
- Variables that the hints don't mention are taken not to change, unless they're on a copied page
  that nothing else explains. Then the estimate takes all of that page as written, but for what's
  hinted `constant`. If every suspect there is hinted so, a hint is wrong, and they all count.
- Of the `changes` and `constant` lines that count for a variable, the last one wins. `align` lines
  take no part in that. Two `constant` lines that each cover a part don't add up.
- The clue `constant` doesn't explain a page, and gives way to `relocated` on any page where the
  loader writes to the variable. For this, the loader writes all of one that's copied into a
  program, in whichever section.
- A variable that's hinted `constant` and differs was missed by the hints. `hints` drafts its line,
  and `plan --compare` takes it as changing.
- The plan's line on unexplained pages only speaks of constants if some variable is still hinted so,
  after any later lines and `--compare`.
- A malformed line that begins with `constant` gets an error that gives just that form. Any other
  gets all three.
- The flags don't say which forked processes share a copy, and root gets no other rule. Loads at one
  address are one family. A copy that relatives still share counts once for each family that has it,
  and the estimate takes each family's writes apart. A .bss page in that state isn't counted, as it
  looks just like one that was only read. Notes say so.
- Only writable segments are measured. Addresses are the library's own, as readelf shows them.
- The copies that text relocations cause aren't counted, since no regrouping would save them. Both
  commands say so in a note if the loader writes to any segment that isn't writable. A library
  that was only linked to allow that gets none.
- A private page that's in swap counts as a copy, unless another copy of that page in its family has
  been counted. That's too few if relatives each have their own there, which is the side to err on.
  There's a note if a load that has relatives has any page in swap.
- Thread-local variables aren't listed.
- Symbols that overlap are one variable with several names. It moves whole, and `changes` or `align`
  by any of its names applies to all of it.
- Bytes with no symbol are listed as `(unnamed)` and keep their room in a layout. On a copied page,
  they count as written. A gap that the next variable's alignment explains is padding, and is
  dropped, unless it's relocated, a symbol points into it, or the library is stripped. That goes for
  a copied page too, though a stripped object's small variable may be lost so.
- A symbol with no size, as assembly can have, doesn't name any bytes, so no hint can name it.
- A library counts as stripped if it has no symbol table, or if that names no static variable. If
  it has lost its source files' names, only the C runtime's `completed` flag shows that it isn't.
- A variable that's hidden, and not static, only has its file's name if lld linked it. gold's table
  can't tell one that a version script hid from a static of the last file, unless that's the C
  runtime's, as it usually is.
- What the loader writes with no relocation of its own counts as relocated too: the values in
  .dynamic, the first three words of .got.plt if it has slots, and all of a variable that's copied
  into a program's .bss.
- A variable stays in its section. The sections that the loader makes read-only keep their order.
  A layout leaves out code and constants, and takes it that any after the data move to make room.
- The estimate takes a process to write only the parts of a variable on pages that it had copied.
  That includes the end of a hinted table on a page that a neighbor may have had copied.
- A process has locked the library's data if it has locked any page of a writable segment, even one
  that the loader made read-only, or with `MCL_ONFAULT`. Then the estimate keeps all of its copies,
  in every load, and the forked ones that it shares. The layout is the one for the other copies,
  though a variable is still called `written` for being a suspect on a page that only such a process
  copied.
- A layout has gaps beyond what alignment needs only if they lower the estimate, and either a
  variable of more than a page was written, or the processes haven't all copied the same pages.
- If it lowers the estimate, the written variables are ordered by who copied their pages, and those
  that the most did are nearest to where .data meets .bss.
- If the estimate shows no savings, no layout is proposed, and the exit code is still 0. Applying
  such a plan changes nothing.
- A process that has loaded the library twice is charged for both. Two that share all their memory,
  as after vfork, are each charged for it.
- A load that has lost pages is measured if it has code, and two mappings of the file that are each
  within a segment, not both of them code, and none that runs on into another segment. If it lacks
  just one of those three, it gets the note that too little is left.
- A page that was only unmapped has no copy, and gets no note. Locking other memory that's in the
  library's place isn't locking its data.
- `--pid` takes a thread's ID for its process, which counts once however often it's named.
- A process that can't be inspected, ends midway or runs an older copy of the library is left out
  with a note. If `--pid` named it, that's an error. The same goes for one whose memory is to be
  compared, if the kernel refuses any of it. Then neither its copies nor its differences count.
- Names clash only within a section. Both ways of applying a plan then warn on standard error, even
  if the variables are all quiet, and still write the linker's input and exit with 0.
- The script keeps a stated alignment even in what the loader makes read-only. If that moves the
  variable, it warns that this may cost a page.
- Only pages that are in RAM and aren't the file's are compared, even if they aren't counted as
  copies. The note on pages in swap counts each once for every load that has it there.
- A process that has loaded the library twice differs if either load does, and counts once.
- Padding has no row and isn't compared, so a page that only differs there may get the comment that
  no difference was seen.
- For comparing, a relocation writes one word, or two for a thread-local variable's descriptor, or
  all of a variable that's copied into a program, in whichever section.
- In a drafted name, these become `?`: a space, `#`, `*` and whatever isn't safe to print. So does a
  backslash if the name then has a `?`, as it would be an escape there. "Also names" counts all the
  other variables that match, whether or not they differ or are hinted.
- A symbol whose name is empty can't be hinted by name. A variable that has no other name is drafted
  as unnamed bytes, and `plan --compare` doesn't take it as hinted. So `constant *` passes over it.
- A page gets the comment that no difference was seen by its own bytes and the given hints alone. So
  it can have part of a variable that differs on another page.
- `plan --compare` takes just the variables that differ as hinted, and not the others that a drafted
  name would also match.
