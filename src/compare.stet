// Times the two methods on the lines of one scan.
//
// Each piece of a long scan is one round, which is timed as soon as it's parsed, just where `snap`
// would judge it. A short scan gives too few rounds, so it's kept, and timed whole again and again.
import extra/timing
import ./scan { Line }
import ./snapper { Method, Snapper }
import ./tones { Choice }

// About as many lines as `snap` gets from a pipe at once. Timing a whole file in one call would
// mostly measure the allocation of its verdicts.
const batch_size = 16_384

const fewest_rounds = 25

pub type Methods { choice: Choice, by_table: Snapper, by_search: Snapper }
  claim @by_table.method() is :table and @by_table.choice() == @choice
  claim @by_search.method() is :search and @by_search.choice() == @choice

pub fn Methods.new(choice: Choice) -> Methods {
  claim result.choice == choice

  Methods { choice, by_table: Snapper(:table, choice), by_search: Snapper(:search, choice) }
}

// The time that a line took by each method.
pub type Round { table_ns: F64, search_ns: F64 }

// This reads the clock itself, since `timing.run` takes ten times as long as a round to get ready.
pub fn Methods.time_round(self, lines: [Line]) -> Round? {
  // The table runs just after the first and the fifth reading of the clock, and the search just
  // after the second and the fourth. A test shows that those are the times that each is given.
  claim before Snapper.snap_all(running, _) {
    match running.method() {
      :table => FineClock.nanos.calls.size is 1 | 5
      :search => FineClock.nanos.calls.size is 2 | 4
    }
  }

  if lines.is_empty() { return none }

  // Each method goes first once, because the second finds more in the cache.
  half = lines.size / 2
  (table_first, search_second) = time_in_turn(@by_table, @by_search, lines[..half])
  (search_first, table_second) = time_in_turn(@by_search, @by_table, lines[half..])
  Round {
    table_ns: F64(table_first + table_second) / F64(lines.size),
    search_ns: F64(search_first + search_second) / F64(lines.size),
  }
}

// Returns the nanoseconds that each took.
fn time_in_turn(first: Snapper, second: Snapper, lines: [Line]) -> (Int, Int) {
  start = FineClock.nanos()
  first_verdicts = first.snap_all(lines)
  middle = FineClock.nanos()
  second_verdicts = second.snap_all(lines)
  end = FineClock.nanos()

  // Using the verdicts keeps the compiler from dropping the work.
  if first_verdicts != second_verdicts { panic("the two methods give the same verdicts") }
  (middle - start, end - middle)
}

// `lines` has the scan so far, until there are enough rounds to do without it.
pub type Trial { rounds: List<Round> = [], lines: List<Line> = [] }

pub fn Trial.new() -> Trial { Trial {} }

pub fn Trial.add(edit self, lines: [Line], round: Round) {
  @rounds.push(round)
  if @rounds.size < fewest_rounds { @lines.extend(lines) } else { @lines = [] }
}

// A call of `table_setup` builds the table.
pub type Times { by_table: timing.Case, by_search: timing.Case, table_setup: timing.Case }

// At least one line has to have been added.
pub fn Trial.finish(self, methods: Methods) -> Times {
  (by_table, by_search) = if @rounds.size < fewest_rounds {
    methods.time_repeatedly(@lines)
  } else {
    (
      line_case("table", @rounds.map(round => round.table_ns)),
      line_case("search", @rounds.map(round => round.search_ns)),
    )
  }

  Times { by_table, by_search, table_setup: time_setup(methods.choice) }
}

fn line_case(name: Str, take samples_ns: List<F64>) -> timing.Case {
  timing.Case { name, samples_ns, mean_input_size: 1.0, unit: "lines" }
}

fn Methods.time_repeatedly(self, lines: [Line]) -> (timing.Case, timing.Case) {
  require not lines.is_empty()

  batches = timing.inputs_with_size(lines.chunks(batch_size).list(), "lines", batch => batch.size)
  options = timing.Options { rounds: fewest_rounds, time_per_case: 50ms }
  report = timing.run(options, (edit bench) => {
    // A case takes its name from what it runs, so the names can't be swapped.
    for timed in [@by_table, @by_search] {
      bench.time(timed.method().name, batches, batch => timed.snap_all(batch))
    }
  })

  (case_for(report, :table), case_for(report, :search))
}

fn case_for(report: timing.Report, method: Method) -> timing.Case {
  report.get(method.name) else panic("both methods were timed")
}

fn time_setup(choice: Choice) -> timing.Case {
  claim before Snapper.new(method, _) { method is :table }

  choices = timing.inputs([choice])
  options = timing.Options { rounds: 7, time_per_case: 500us }
  report = timing.run(options, (edit bench) => {
    bench.time("setup", choices, chosen => Snapper(:table, chosen))
  })

  report.get("setup") else panic("the setup was timed")
}

pub fn Times.summary(self) -> Text {
  setup_micros = @table_setup.median() / 1000.0
  """
    table   {speed(@by_table)}, after {setup_micros.to_fixed(0)} us to build it
    search  {speed(@by_search)}
    {conclusion(@by_table.compare(@by_search))}
    """
}

fn speed(case: timing.Case) -> Text {
  ns_per_line = case.median() / case.mean_input_size
  "{ns_per_line.to_fixed(2)} ns a line (spread {(100.0 * case.relative_spread()).to_fixed(0)}%)"
}

fn conclusion(table_against_search: timing.Comparison) -> Text {
  match table_against_search {
    :faster(ratio) => "Once built, the table is {ratio.to_fixed(1)} times as fast as the search."
    :slower(ratio) => "The search is {(1.0 / ratio).to_fixed(1)} times as fast as the table."
    :inconclusive(_) => "Neither method is clearly faster."
    :too_short => "The scan is too short to tell which method is faster."
  }
}
