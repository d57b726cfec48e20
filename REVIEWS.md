# Reviews

## 2027-01-07, at 1801033
One small bug, in `--sort`. No lost data, panic or slow run was found.

### Bug: a reshuffle can change every line of a sorted list
Input: old.txt has these two lines, and new.txt has the same two in the other order.

    030000005e0400008e02000010010000,Xbox,a:b0,platform:Linux,
    03000000790000000600000010010000,Generic,a:b2,platform:linux,

Run `padlist build old.txt -p Linux --sort`, and the same on new.txt.

Right answer: the same list from both. Platforms are compared without case, and no revision has moved. README.md says that a reshuffle "shows in a `diff` only if it puts another revision first", and the ticket wants that `diff` as short as it can be.

What it did: every line from old.txt ends in `platform:Linux,` and every line from new.txt in `platform:linux,`, with no warning and exit code 0. So one oddly spelled line that moves to the top puts the whole list in the `diff`. NOTES.md does say that the first valid line gives the spelling, so the two pages disagree for a sorted list.

### For the owner to decide
Each of these follows README.md or NOTES.md, but could hurt a user. All were tried.
1. **A file that's cut short can still build.** A base that's cut at the end of a line loses the later pads, with exit code 0 and no warning. A later list or a layout may be cut anywhere that leaves a valid line: `+ID,a:b12,guide:b8` cut to `+ID,a:b1` binds the wrong button.
2. **A mistyped platform isn't refused.** With `-p Linux`, the correction `+ID,a:b5,platform:Linux # our kernel` isn't applied. The exit code is 0, and the only sign is `left out Linux # our kernel (1 line)`, on the line that also counts the other platforms. Without `-p`, if no other line names a platform, a correction's `platform:Linx` labels every entry, with no warning.
3. **A correction misses a twin that has a checksum.** If the base lists both `030000005e04…` and `0300b9815e04…`, a maker's full line for the first doesn't reach the pad that has that checksum. It keeps the community's bindings, and `build` doesn't warn. `model:` reaches both, but only in an amendment or a removal.
4. **Of two lines for one device with different conditions, only the later is kept.** After `ID,Pad,a:b0` and `ID,Pad,a:b1,sdk>=:29`, the list has nothing for an older SDK. `build` warns, and exits with 0.
5. **A sorted list still shows a reshuffle of revisions,** if another one comes first. That also changes the entry for a pad whose revision isn't listed, so the community's order decides what such a pad gets.
6. **Only `--out` protects the last list.** With `build empty.txt > last.txt`, the build is refused, but the shell has already emptied last.txt.

### What was tried
- About 22,000 generated cases against a separate model, written for this review: `build` with and without `--sort`, `check` and `explain`, with selectors, layouts, checksums, halves, conditions and invalid lines. All agreed. Each sorted list rebuilt to itself, including those built from randomly damaged corrections.
- Odd text: byte-order marks, CR LF, a bare CR, no-break spaces, bytes that aren't UTF-8, lines that have run together, names that look like pairs, and the same file twice.
- Files: `--out` as an input by a link, a hard link or standard input, a full disk on standard output, a missing folder, two builds at once, and piping a build into a build.
- `translate` at the ends, centers and thresholds of whole, half and inverted axes, and on malformed samples.
- Size: 50,000 entries with 5,000 selectors, 200,000 amendments of one entry, 500,000 samples and a line of 50 MB. Each took under 3 s.
- Nothing was compared with SDL or the real community list.

## 2027-01-07, second review, at 25ac60d
No new bug was found. The code is as it was at the review above, so that review's bug is still open.

### For the owner to decide
Each of these was tried, and could hurt a user, but an owner could fairly want it. The likeliest come first.
1. **`vendor:` misses `xinput` and the older identifiers.** README.md's own `for all except vendor:045e`, with `swap a b`, still swaps `xinput` and `5e048e02000000000000504944564944`, which is an Xbox 360 pad in an older form. There's no warning, so they have to be excepted by name.
2. **`--skip-invalid` skips the maker's corrections too.** If one covered community entry has `leftx:a0`, then `+vendor:045e,+leftx:b4` reaches none of that vendor's pads. Likewise one unknown control, such as `misc7:b9`, drops a whole entry, and its pad receives another revision's. Both warn, but save the list and exit with 0. With `2>/dev/full`, the skipped correction leaves no sign at all.
3. **A missing comma after the name loses a binding.** `ID,Pad a:b1,b:b0` is an entry named `Pad a:b1` that has no `a`. It replaces the community's entry, with no warning and exit code 0.
4. **A built list that's used as the base has its swaps undone.** With `swap a b` in the layout, `build last.txt --layout layout.txt` writes the community's bindings again, with no warning. That's a natural thing to run when a download has failed.
5. **A conflict's line doesn't say which entry it's in.** After `+vendor:045e,guide:b8`, two revisions that are both named Xbox each give `fixes.txt:1: Xbox: back:b8 and guide:b8 compete for one input`. Neither line has an identifier or the community's line number.
6. **A correction can't move an entry behind the other revisions.** An entry that's removed and added again keeps its first place, so a pad whose revision isn't listed still receives it. `explain` then calls community.txt:2 "later in the list" than an entry added at fixes.txt:2.
7. **Only ASCII letters in a platform are compared without case,** which NOTES.md doesn't say. With `-p système`, a correction for `platform:SYSTÈME` is left out and counted.
8. **README.md's "several seconds" holds only if each selector covers few entries.** On 50,000 entries, 5,000 `+vendor:` lines took 3 s if each covered 100 entries, but 43 s and 1.5 GB if each covered 5,000. A layout of 5,000 `for all except ID` sections took 37 s. A likelier size (2,000 entries, 500 such lines and 100 such sections) took 0.1 s.

### What was tried
- `translate` against a separate model: all 65,536 readings of each form of axis on each kind of control, and 150,000 samples on 5,000 generated entries with several bindings to a control, hats and swaps. All agreed, once the model rounded toward the start of a control's range as the program does.
- 12,000 sets of randomly damaged lists, layouts and samples, through all five commands. Nothing panicked, and no report or message had a control character. Each of the 6,566 lists that built also rebuilt to itself, and gave the same `show`, `translate`, conflicts and chosen entry as its sources.
- The command line: options on both sides of the command, repeats, `-`, `--`, empty values, and file names that are 255 bytes long or aren't UTF-8.
- Saving: 150 builds sent SIGKILL, SIGTERM or SIGINT at different times, a limit on file size, closed standard streams, and `--out` as a dangling or looping link, a folder, `/dev/stdout` or a descriptor. A saved file was always the old list or the whole new one, and no other file was left. Replacing a file kept its mode.
- Reading: a base that grows during the build (240 runs, none of which used the half-written line), samples from a terminal, UTF-16, 50 MB of random bytes, 50,000 platforms, and 10,000 bindings in one entry.
- Not tried: SDL, the real community list, or a user who lacks permission for a file.
