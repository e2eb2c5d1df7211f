# Notes

## Open questions about the spec
- **Where is an alignment "stated"?** A symbol table states none. So a hint can state one, and every
  variable also keeps the largest alignment that it could have been compiled with: the largest power
  of two that divides its address, up to its section's alignment. A hint can raise that, but never
  lower it.
- **What about variables that the hints don't mention?** They're taken not to change, unless they're
  on a copied page that nothing else explains. Then the estimate takes all of that page as written.

## Rules that must always hold
1. A page that's still shared with the file, or that nobody touched, is never reported as copied.
2. A variable is listed on every copied page that it touches, and on no other.
3. A variable is never called more than a suspect for being on a copied page.
4. A proposed layout has every variable once, with its size and its alignment, and no two overlap.
5. If the hints are right, the proposed layout saves at least what the estimate says.
6. Only processes that loaded this very file are measured, and none of them is changed.
