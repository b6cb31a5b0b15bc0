// Times the two methods on the lines of one scan.
import extra/timing
import ./scan { Line }
import ./snapper { Snapper }
import ./tones { Tolerance }

// About as many lines as `snap` gets from one read. Timing a whole file in one call would mostly
// measure the allocation of its verdicts.
const batch_size = 16_384

// A call of `by_table` or `by_search` is one batch, and a call of `table_setup` builds the table.
pub type Times { by_table: timing.Case, by_search: timing.Case, table_setup: timing.Case }

pub fn measure(lines: [Line], tolerance: Tolerance) -> Times {
  require not lines.is_empty()

  batches = timing.inputs_with_size(lines.chunks(batch_size).list(), "lines", batch => batch.size)
  tolerances = timing.inputs([tolerance])
  by_table = Snapper(:table, tolerance)
  by_search = Snapper(:search, tolerance)
  report = timing.run(timing.Options { rounds: 25 }, (edit bench) => {
    bench.time("table", batches, batch => by_table.snap_all(batch))
    bench.time("search", batches, batch => by_search.snap_all(batch))
    bench.time("setup", tolerances, chosen => Snapper(:table, chosen))
  })

  [table_case, search_case, setup_case] = report.cases else panic("three cases were timed")
  Times { by_table: table_case, by_search: search_case, table_setup: setup_case }
}

pub fn Times.summary(self) -> Text {
  setup_micros = @table_setup.median() / 1000.0
  """
    table   {speed(@by_table)}, after {setup_micros.to_fixed(0)} us to build it
    search  {speed(@by_search)}
    {conclusion(@by_table.compare(@by_search))}
    """
}

fn speed(case: timing.Case) -> Text {
  ns_per_line = case.median() / case.mean_input_size
  "{ns_per_line.to_fixed(2)} ns a line (spread {(100.0 * case.relative_spread()).to_fixed(0)}%)"
}

fn conclusion(table_against_search: timing.Comparison) -> Text {
  match table_against_search {
    :faster(ratio) => "Once built, the table is {ratio.to_fixed(1)} times as fast as the search."
    :slower(ratio) => "The search is {(1.0 / ratio).to_fixed(1)} times as fast as the table."
    :inconclusive(_) => "Neither method is clearly faster."
    :too_short => "The scan is too short to tell which method is faster."
  }
}
