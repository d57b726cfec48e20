# Notes

## Open questions about the spec
- **Which format?** SPEC.md names none, but it describes SDL's gamecontrollerdb.txt, so that's what is read and written.
- **Which entry does a device get if only other revisions are listed?** The first of them in the list, so that building a list doesn't change the answer. The nearest revision, or the maker's own entry, would be fair answers too.
- **What is the handheld's layout?** A sequence of swaps, which applies to every entry after the corrections.
- **Should a conflict stop a build?** It's only a warning there, since community entries sometimes share an input on purpose. A separate command fails on one.

## Rules that must always hold
1. An exact device match always beats a match that ignores the revision, and no device gets another model's entry.
2. Opposite halves of one axis never count as a conflict, and no two bindings that do compete go unreported.
3. Applying the same button swap twice restores the original bindings exactly, and a swap never loses a binding.
4. The maker's correction wins over the community's line, and changes nothing that it doesn't name.
5. The written list means what its sources meant: read again, it gives every device the same entry.
6. A line that can't be understood is never dropped silently, and a failed build leaves the last list as it was.
7. A translated reading stays in its control's range, and a centered stick stays centered.
