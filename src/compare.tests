import ./tones

const usual: Choice = [10; tones.tone_count]

// A case whose every round took this long for a batch of 1,000 lines.
fn steady(ns: F64) -> timing.Case {
  timing.Case {
    name: "case",
    samples_ns: List.filled(25, ns),
    overhead_ns: 2.0,
    mean_input_size: 1000.0,
    unit: "lines",
  }
}

fn summary_of(table_ns: F64, search_ns: F64) -> Text {
  Times {
    by_table: steady(table_ns),
    by_search: steady(search_ns),
    table_setup: steady(30_000.0),
  }.summary()
}

test "the summary gives each method's time for a line" {
  expect summary_of(1500.0, 9000.0) == """
    table   1.50 ns a line (spread 0%), after 30 us to build it
    search  9.00 ns a line (spread 0%)
    Once built, the table is 6.0 times as fast as the search.
    """
}

test "the summary names a winner only if there's a clear one" {
  expect summary_of(4000.0, 2000.0).ends_with("The search is 2.0 times as fast as the table.")
  expect summary_of(2000.0, 2010.0).ends_with("Neither method is clearly faster.")
  expect summary_of(3.0, 30.0).ends_with("The scan is too short to tell which method is faster.")
}

test "each time is filed under its own method" {
  var trial = Trial()
  for size in [batch_size, 2] {
    trial.add(List.filled(size, Line(885)), Round { table_ns: 1.0, search_ns: 2.0 })
  }

  times = trial.finish(Methods(usual))
  expect [times.by_table, times.by_search, times.table_setup].map(case => case.name)
    == ["table", "search", "setup"]
  expect times.by_table.mean_input_size == 8193.0 and times.by_search.mean_input_size == 8193.0
}

test "a long scan isn't kept, and its times are the medians of its rounds" {
  var trial = Trial()
  for n in 0..fewest_rounds {
    trial.add([885], Round { table_ns: F64(n), search_ns: F64(3 * n) })
  }

  expect trial.lines.is_empty()

  lines = trial.finish(Methods(usual)).summary().lines().map(line => copy line)
  expect lines[0].starts_with("table   12.00 ns") and lines[1].starts_with("search  36.00 ns")
  expect lines[2] == "Once built, the table is 3.0 times as fast as the search."
}

test "a round credits each method with its own two turns" {
  // The table takes 10 and then 30 ns, and the search takes 100 and then 300.
  for now in [0, 10, 110, 1000, 1300, 1330] { FineClock.nanos.answer_next(now) }
  expect Methods(usual).time_round([885, 1507, 500, 3001])
    == Round { table_ns: 10.0, search_ns: 100.0 }
  expect Methods(usual).time_round([]) is none
}
