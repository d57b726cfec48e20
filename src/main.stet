// The command line, and all reading and writing. The other modules only compute.
import cli
import io
import printf
import system
import ./catalog { Catalog, merge }
import ./conflicts
import ./devices { Device }
import ./findings { Findings, invalid_layout }
import ./layering { base_has_an_entry }
import ./layouts { Section, Swap }
import ./ordering
import ./platforms { Platform, Scope }
import ./reports
import ./samples
import ./selectors { Selector }
import ./sources { Problem, Source }

// Merges lists of gamepad mappings. A later line wins over an earlier one.
data Options {
  platform: Platform?,  // the platform to keep, if the lists name several
  layout: cli.File?,    // the handheld's layout, with lines such as `swap a b`
  swap: List<Swap>,     // exchange two controls, after the layout
  skip_invalid: Bool,   // report the invalid lines of a list, and go on without them
  command: Command,
}

type Command =
  | build(lists: Lists, Build)  // write one compact list
  | check(lists: Lists)  // list the bindings that compete for one input
  | show(selector: Selector, lists: Lists)  // print the entries that a selector covers
  | explain(device: Device, lists: Lists)  // say which entry a device receives, and why
  | translate(device: Device, lists: Lists, Translate)  // show what raw readings do on a device

type Lists = List<cli.File> where it.size > 0

data Build {
  out: cli.File?,  // where to save the list, in place of standard output
  sort: Bool,      // write the entries by vendor, product and bus
}

data Translate {
  samples: cli.File?,  // lines such as `b0=1 h0=4 a1=-32768`, in place of standard input
}

Options is cli.Cli {
  platform as "-p --platform NAME", swap as "--swap A=B", command as "COMMAND"
}

Build is cli.Cli { out as "-o --out FILE" }
Translate is cli.Cli { samples as "--samples FILE" }

// A file is only changed by the call that saves all or nothing, and only once the lists are loaded
// and their base is checked.
claim never uses files except [files.read, io.save_or_print]
claim before io.save_or_print(out, _) { out is none or load(needs_base: true) returned _ }

type Failure = bad_input(Text) | write_failed(Text)

// Messages quote other people's files, which mustn't be able to control the terminal.
fn warn(message: Str) { io.print_error(printf.replace_control_chars(message)) }

fn warn_of(problems: [Problem]) {
  claim warn.calls.size == problems.size
  claim every problem in problems {
    any warn(message) returned _ { message == "{problem}" }
  }

  for problem in problems { warn("{problem}") }
}

// Reads standard input if there's no path.
fn read_source(path: Path?) -> Source {
  {
    var reader = io.reader_or_stdin(path)

    // The lines come without their endings, so look at the last byte first.
    _ = reader.fill(system.no_limit)
    ends_mid_line = reader.buffered().last() is some(byte) and byte != '\n'
    var source = Source { name: reader.name, lines: [], ends_mid_line }
    reader.each_line(line => source.lines.push(line))
    source
  } catch e {
    fail Failure.bad_input(e.unquoted().text())
  }
}

// An invalid line here could affect every entry, so it can't be skipped.
fn read_layout(file: cli.File?) -> List<Section> {
  named = file else return []
  (layout, problems) = layouts.parse(read_source(named.path()))
  warn_of(problems)
  if not problems.is_empty() { fail Failure.bad_input(invalid_layout) }
  layout
}

fn warn_of_findings(found: Findings) {
  // This comes first, since it may be the cause of whatever else stops the run.
  if found.flaw_in_base is some(message) { warn(message) }

  // This is how a mistyped platform in the base gets noticed.
  if not found.left_out.is_empty() { warn("padlist: left out {platforms.listed(found.left_out)}") }

  warn_of(found.invalid_lines)
  warn_of(found.layout_problems)
}

fn load(options: Options, lists: Lists, needs_base: Bool = false) -> Catalog {
  // An invalid line is always reported, and stops the run unless it's to be skipped.
  claim if succeeds {
    any merge(_, _, _) returned merged {
      identical(result, merged.0)
        and (merged.1.is_empty() or options.skip_invalid)
        and any warn_of(problems) returned _ { problems == merged.1 }
    }
  }

  claim if succeeds { result.layout_problems().is_empty() }
  claim if succeeds and needs_base {
    any merge(layers, platform, _) returned _ {
      base_has_an_entry(layers, Scope(layers, platform)) and not layers[0].ends_mid_line
    }
  }

  layout = read_layout(options.layout) + [Section { swaps: options.swap }]
  layers = lists.map(list => read_source(list.path()))
  (catalog, problems) = merge(layers, options.platform, layout)
  found = findings.judge(layers, catalog, problems, needs_base)
  warn_of_findings(found)
  if found.reason_to_stop(options.skip_invalid) is some(reason) { fail Failure.bad_input(reason) }
  catalog
}

// A save's last step is a sync, which can fail after the file has been replaced.
fn outcome_of_failed_write(out: Path?, lines: [Text]) -> Str {
  path = out else return "the output was lost"
  is_in_place = {
    // Reading a pipe or a terminal would wait for input.
    io.stat(path)?.kind == :file and io.read(path) == lines.map(line => "{line}\n").join("").bytes
  } catch _ {
    return "the new list may not have been saved"
  }

  if is_in_place { "the new list is in place, but may not last" } else { "the output was lost" }
}

fn write_lines(out: Path?, lines: [Text]) {
  io.save_or_print(out, add => {
    for line in lines { add("{line}\n") }
  }) catch e {
    fail Failure.write_failed("{outcome_of_failed_write(out, lines)}: {e.unquoted()}")
  }
}

fn print_report(lines: [Text]) {
  write_lines(none, lines.map(line => printf.replace_control_chars(line)))
}

fn refuse_to_overwrite(inputs: [cli.File], out: Path) {
  for input in inputs {
    is_same = io.is_same_file(input.path(), out) catch e {
      fail Failure.bad_input("{e.unquoted()}")
    }

    if is_same {
      fail Failure.bad_input("--out would overwrite the input {input.text()}")
    }
  }
}

fn built_lines(catalog: Catalog, sort: Bool) -> List<Text> {
  spec unsorted = catalog.entries().map(entry => catalog.line(entry))
  claim if sort { is_permutation(result, unsorted) } else { result == unsorted }
  claim if sort {
    result == ordering.sorted(catalog.entries()).map(entry => catalog.line(entry))
  }

  entries = if sort { ordering.sorted(catalog.entries()) } else { catalog.entries() }
  entries.map(entry => catalog.line(entry))
}

fn build(options: Options, lists: Lists, out: Path?, sort: Bool) -> u8 {
  claim succeeds == (write_lines returned _)
  claim before write_lines(_, lines) {
    any load(_, _, _) returned catalog { lines == built_lines(catalog, sort) }
  }

  // The list is never empty, and never comes from a base that gave no device an entry.
  claim before write_lines(_, lines) { not lines.is_empty() }
  claim before write_lines(_, _) {
    any merge(layers, platform, _) returned _ { base_has_an_entry(layers, Scope(layers, platform)) }
  }

  if out is some(path) {
    refuse_to_overwrite(lists, path)
    if options.layout is some(layout) { refuse_to_overwrite([layout], path) }
  }

  catalog = load(options, lists, needs_base: true)
  for line in reports.displacement_lines(catalog) { warn(line) }
  for line in reports.conflict_lines(catalog) { warn(line) }
  lines = built_lines(catalog, sort)
  if lines.is_empty() {
    fail Failure.bad_input("the list to be written has no entries")
  }

  write_lines(out, lines)
  0
}

fn check(catalog: Catalog) -> u8 {
  claim if succeeds {
    (result == 0) == every entry in catalog.entries() { conflicts.are_apart(entry.bindings) }
  }

  claim if succeeds {
    any print_report(lines) returned _ { lines == reports.conflict_lines(catalog) }
  }

  lines = reports.conflict_lines(catalog)
  print_report(lines)
  if lines.is_empty() { 0 } else { 1 }
}

fn show(catalog: Catalog, selector: Selector) -> u8 {
  spec shown = catalog.entries().filter(entry => selector.covers(entry.device))
  claim if succeeds {
    result == if shown.is_empty() { 1 } else { 0 }
  }

  claim if succeeds {
    any print_report(lines) returned _ { lines == shown.map(entry => catalog.line(entry)) }
  }

  covered = catalog.entries().filter(entry => selector.covers(entry.device))
  print_report(covered.map(entry => catalog.line(entry)))
  if covered.is_empty() { 1 } else { 0 }
}

fn explain(catalog: Catalog, device: Device) -> u8 {
  claim before print_report(lines) {
    lines.first() == reports.verdict(device, catalog.choose(device))
  }

  chosen = catalog.choose(device)
  print_report(reports.explanation(catalog, device, chosen))
  if chosen is none { 1 } else { 0 }
}

fn translate(catalog: Catalog, device: Device, samples_path: Path?) -> u8 {
  claim before samples.translate(bindings, _) {
    catalog.choose(device) is some(chosen) and bindings == chosen.entry.bindings
  }

  chosen = catalog.choose(device)
  print_report([reports.verdict(device, chosen)])
  found = chosen else return 1

  (lines, problems) = samples.translate(found.entry.bindings, read_source(samples_path))
  print_report(lines)
  warn_of(problems)
  if problems.is_empty() { 0 } else { 2 }
}

fn run(options: Options) -> u8 {
  match options.command {
    :build(lists, Build { out, sort }) => build(options, lists, out?.path(), sort)
    :check(lists) => check(load(options, lists))
    :show(selector, lists) => show(load(options, lists), selector)
    :explain(device, lists) => explain(load(options, lists), device)
    :translate(device, lists, given) =>
      translate(load(options, lists), device, given.samples?.path())
  }
}

fn main() -> u8 {
  options = cli.read<Options>("padlist", reject_repeats: true) catch e { return cli.report(e) }
  run(options) catch failure {
    (code, message): (u8, Str) = match failure {
      :bad_input(message) => (2, message)
      :write_failed(message) => (3, message)
    }

    warn("padlist: {message}")
    code
  }
}
