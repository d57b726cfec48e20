# Notes

## Rules that must always hold
1. An exact device match always beats a match that ignores the revision, and no device gets another model's entry.
2. Opposite halves of one axis never count as a conflict, and no two bindings that do compete go unreported.
3. Applying the same button swap twice restores the original bindings exactly, and a swap never loses a binding.
4. The maker's correction wins over the community's line, as any later line does over an earlier one. A correction or a swap never changes an entry that it isn't aimed at, and a correction changes nothing that it doesn't name, including the other half of a stick. The run's platform is outside this rule: without `-p`, a correction's `platform:` labels every written entry, and with or without it, that pair counts toward the spelling.
5. A built list, sorted or not, can always be read again. Read with no layout, it gives every device the same entry as its sources and layout did, and it builds to itself byte for byte, with `--sort` too if it was sorted. It never has a selector, and it has one entry for a device, whatever the conditions.
6. A line that can't be understood is never dropped silently. Nor is a correction ever left out as another platform's, unless the base names that platform, or it's Windows, Mac OS X, Linux, Android or iOS.
7. A translated reading stays in its control's range, and a centered stick stays centered. That covers a whole stick on a whole axis, inverted or not (`leftx:a0~`), half of a stick on either half of an axis that isn't inverted (`+leftx:-a0`), a stick or a half on a button or a hat, and any mix of those. Every other binding of an axis moves the stick when it reads 0.
8. A build never writes an empty list. A refused build prints no list, and a refused or failed one leaves the last list as it was. The one exception is a save whose last sync fails: the whole new list stays, and the build exits with 3 and says that it's in place.
9. A correction with a selector gives the same list as writing it out for every covered entry, apart from the platform's spelling, or else changes none of them.
10. A sorted list has just the lines that the unsorted one has, each once.
11. If the same lines are valid, their order never changes how the platform is spelled.

## Other rules
These are the ones that neither SPEC.md nor README.md gives.

Matching
- An entry that has the device's checksum beats one that has none, but the right revision counts for more.
- An identifier's model is all of it but the checksum and the revision.
- If only other revisions are listed, a device gets the first of those that suit it best, so that building a list doesn't change the answer.
- A `crc:` pair is another way to give an identifier's checksum, and is written as part of the identifier.

Selectors
- `model:` and `vendor:` are in lower case, with no blank after the colon. `xinput` is its own model.
- A selector only sees the entries for the run's platform.
- A `crc:` pair makes a `model:` or `vendor:` line invalid whatever its value, even if it's empty.
- If several entries would refuse a line, the message names the first in the unsorted list's order.
- `show` prints a report, so a tab or a direction mark in a name is shown as U+FFFD.

Lists
- A written list has no comments, blanks, empty pairs or repeated bindings. Without `--sort`, entries are in the order in which their devices were first listed. Either way, bindings are in the order given, with an amendment's last.
- A control may have several bindings. An amendment that names it replaces them all.
- Amending or removing an entry that isn't there is an invalid line. A correction to an identifier never falls back to another revision.
- An unknown control is an invalid line, and so is text that isn't UTF-8, outside a comment. The pairs `type` and `face` are passed on as they are.
- A control character (U+0000 to U+001F, or U+007F to U+009F) makes any line invalid, and is refused in `--platform`. A tab in a line counts as a blank.
- `--platform` can't end in a colon and an input, since the built list couldn't be read again.
- A built list keeps the tabs and direction marks inside a name. Reports and messages show them as U+FFFD.
- Lines for other platforms needn't be UTF-8, so only a control character makes one invalid. A `--platform` that no line names is refused, unless no line names any. A line that has an unknown platform doesn't count for that.
- A base's invalid line still names its platform, unless it has a control character. A comment names none.
- A later line that names two platforms is invalid if either is unknown.
- If the choice of platform stops the run, the only invalid lines reported are those with an unknown platform.
- A valid line counts toward the platform's spelling even if its entry is later replaced or removed. Messages that count platforms spell each as it's first found.

Conditions
- They're compared as text, so `sdk>=:29` and `sdk>=:029` differ. An empty one, such as `hint:`, is no condition.
- Only a device's final state settles its warnings. If it's removed and then comes back with a condition, they stand.
- Any valid amendment counts as the last line that changed an entry, even one that leaves it the same.

The base
- Only LF or CR LF counts as its last line break. A base that has just a byte-order mark isn't empty.
- What's wrong with it is reported first, even if invalid lines or the choice of platform stop the build too.

Layouts and conflicts
- A `for` line's selectors are checked even if no swap follows. It's no error if `except` takes away all that the others cover, or none of it. `all` isn't a selector, so it needs no entry and can't follow `except`.
- Each selector that covers nothing is reported as it's spelled, after the lists' invalid lines, even if those or the base stop the run too. A malformed layout stops it before the lists are read.
- A stick's axis can be swapped only with another, and a button or a trigger with any other button or trigger. An invalid layout always stops the run.
- Two bindings compete if they use one button, a common direction of one hat, or overlapping parts of one axis, even for the same control. Inverting makes no difference.
- A conflict is shown at the last line that changed its entry, and names the controls as they are after the layout. A correction names them as they are before it.

Translating
- `leftx:a0` gives the reading unchanged, and so does `+leftx:+a0,-leftx:-a0`. `leftx:a0~` negates it, except at -32768 and 32767. Half of a stick never moves into the other half.
- A binding stretches its input's range over its control's, so `leftx:+a0` is for an axis that runs from 0 to 32767, and gives -32768 at 0. Likewise `+leftx:a0` is halfway at 0, and `+leftx:+a0~` at its end. `check` doesn't warn of these.
- An input that a sample leaves out moves nothing. That differs from reading 0, which is halfway for a trigger on a whole axis.
- An axis or a half presses a button from halfway through its range. A reading of 0 is in both halves, and a half moves nothing when the reading is in the other one.
- Of a control's bindings, the first that isn't at rest gives its value.
- Samples are translated once their input has ended, and not as they arrive.
- An invalid sample is reported, the others are still translated, and the exit code is 2.
