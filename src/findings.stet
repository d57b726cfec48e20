// What's wrong with a run's inputs once they're merged, and whether that stops the run.
import ./catalog { Catalog }
import ./platforms { Tally }
import ./sources { Problem, Source }

pub data Findings {
  flaw_in_base: Text?,
  // If the run's platform is unclear, these are the ones that it could be.
  platforms_to_choose_from: List<Tally>? = none,
  left_out: List<Tally> = [],
  invalid_lines: List<Problem>,
  layout_problems: List<Problem> = [],
}

// The format has no end mark, so these are the only signs that the base's download failed.
fn flaw_in_base(base: Source, catalog: Catalog) -> Text? {
  claim (result is none) == (not base.ends_mid_line and catalog.base_has_entries)

  if base.ends_mid_line {
    return "{base.name}: the base doesn't end with a line break, so it may be cut short"
  }

  if catalog.base_has_entries { return none }
  platform = catalog.scope.wanted else return "{base.name}: the base has no entries"
  "{base.name}: the base has no entries for {platform}"
}

// `catalog` and `problems` are what the merge made of `lists`.
pub fn judge(
  lists: [Source],
  catalog: Catalog,
  take problems: List<Problem>,
  needs_base: Bool,
) -> Findings {
  flaw = if needs_base { flaw_in_base(lists[0], catalog) } else { none }
  candidates = catalog.scope.candidates(lists)

  // Until the platform is clear, only the lines that may be why it isn't are worth reporting.
  if catalog.scope.is_unclear(candidates) {
    return Findings {
      flaw_in_base: flaw,
      platforms_to_choose_from: candidates,
      invalid_lines: problems.filter(problem => problem.has_unknown_platform),
    }
  }

  Findings {
    flaw_in_base: flaw,
    left_out: catalog.scope.left_out(candidates),
    invalid_lines: problems,
    layout_problems: catalog.layout_problems(),
  }
}

pub const invalid_layout = "stopped by an invalid layout"

// If there are several, the first here is given.
pub fn Findings.reason_to_stop(self, skip_invalid: Bool) -> Text? {
  if @platforms_to_choose_from is some(candidates) {
    return "--platform has to choose one of: {platforms.listed(candidates)}"
  }

  if not @invalid_lines.is_empty() and not skip_invalid {
    count = @invalid_lines.size.with_noun("invalid line", "invalid lines")
    return "stopped by {count} (see --skip-invalid)"
  }

  if @flaw_in_base is not none { return "stopped by an unusable base" }
  if not @layout_problems.is_empty() { return invalid_layout }
  none
}
