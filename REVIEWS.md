# Reviews

## 2027-01-07, at 1801033
One small bug, in `--sort`. No lost data, panic or slow run was found.

### Bug: a reshuffle can change every line of a sorted list
Input: old.txt has these two lines, and new.txt has the same two in the other order.

    030000005e0400008e02000010010000,Xbox,a:b0,platform:Linux,
    03000000790000000600000010010000,Generic,a:b2,platform:linux,

Run `padlist build old.txt -p Linux --sort`, and the same on new.txt.

Right answer: the same list from both. Platforms are compared without case, and no revision has moved. README.md says that a reshuffle "shows in a `diff` only if it puts another revision first", and the ticket wants that `diff` as short as it can be.

What it did: every line from old.txt ends in `platform:Linux,` and every line from new.txt in `platform:linux,`, with no warning and exit code 0. So one oddly spelled line that moves to the top puts the whole list in the `diff`. NOTES.md does say that the first valid line gives the spelling, so the two pages disagree for a sorted list.

### For the owner to decide
Each of these follows README.md or NOTES.md, but could hurt a user. All were tried.
1. **A file that's cut short can still build.** A base that's cut at the end of a line loses the later pads, with exit code 0 and no warning. A later list or a layout may be cut anywhere that leaves a valid line: `+ID,a:b12,guide:b8` cut to `+ID,a:b1` binds the wrong button.
2. **A mistyped platform isn't refused.** With `-p Linux`, the correction `+ID,a:b5,platform:Linux # our kernel` isn't applied. The exit code is 0, and the only sign is `left out Linux # our kernel (1 line)`, on the line that also counts the other platforms. Without `-p`, if no other line names a platform, a correction's `platform:Linx` labels every entry, with no warning.
3. **A correction misses a twin that has a checksum.** If the base lists both `030000005e04…` and `0300b9815e04…`, a maker's full line for the first doesn't reach the pad that has that checksum. It keeps the community's bindings, and `build` doesn't warn. `model:` reaches both, but only in an amendment or a removal.
4. **Of two lines for one device with different conditions, only the later is kept.** After `ID,Pad,a:b0` and `ID,Pad,a:b1,sdk>=:29`, the list has nothing for an older SDK. `build` warns, and exits with 0.
5. **A sorted list still shows a reshuffle of revisions,** if another one comes first. That also changes the entry for a pad whose revision isn't listed, so the community's order decides what such a pad gets.
6. **Only `--out` protects the last list.** With `build empty.txt > last.txt`, the build is refused, but the shell has already emptied last.txt.

### What was tried
- About 22,000 generated cases against a separate model, written for this review: `build` with and without `--sort`, `check` and `explain`, with selectors, layouts, checksums, halves, conditions and invalid lines. All agreed. Each sorted list rebuilt to itself, including those built from randomly damaged corrections.
- Odd text: byte-order marks, CR LF, a bare CR, no-break spaces, bytes that aren't UTF-8, lines that have run together, names that look like pairs, and the same file twice.
- Files: `--out` as an input by a link, a hard link or standard input, a full disk on standard output, a missing folder, two builds at once, and piping a build into a build.
- `translate` at the ends, centers and thresholds of whole, half and inverted axes, and on malformed samples.
- Size: 50,000 entries with 5,000 selectors, 200,000 amendments of one entry, 500,000 samples and a line of 50 MB. Each took under 3 s.
- Nothing was compared with SDL or the real community list.
