// Times an interpreter's work on a survey. Each job is planned afresh and then fetched, with every
// range reported. The one argument is how many times to repeat it all.
//
// The times go to standard error, and leave out listing the ranges and making the buffers. Standard
// output has a digest of the plans and reports, for comparing builds.
import random { Rng }
import readmerge { Plan, Range, Store }
import ./idle { IdleStore }
import ./survey_jobs as jobs

fn time_jobs(title: Str, count: Size, list_ranges: fn(edit Rng) -> List<Range>) -> Duration {
  var rng = random.new(1), store = IdleStore {}, buffers = List<List<u8>>()
  var planning = 0s, fetching = 0s, reads = 0, cost = 0, digest: u64 = 0
  for job in 0..count {
    ranges = list_ranges(edit rng)
    jobs.make_room(ranges, edit buffers)

    start = Clock.monotonic()
    plan = Plan(ranges, if job % 2 == 0 { jobs.file_server } else { jobs.local_disk })
    planned = Clock.monotonic()
    store.fetch(plan, edit buffers, (index, bytes) => {
      digest = digest *% 31 +% u64(index + bytes.size)
    })

    fetching += Clock.monotonic() - planned
    planning += planned - start
    reads += plan.reads.size
    cost += plan.cost
  }

  Console.print("{count} {title}: {reads} reads cost {cost}, digest {digest}")
  Log.line("{title}: planned in {planning.ms()} ms, fetched in {fetching.ms()} ms")
  planning + fetching
}

fn main() {
  rounds = Env.args().first()?.to_int() else 4
  total = time_jobs("lines", 1000 * rounds, (edit rng) => jobs.line(edit rng, 5000))
    + time_jobs("wide lines", 200 * rounds, (edit rng) => jobs.wide_line(edit rng, 5000))
    + time_jobs(
      "horizons in order",
      5 * rounds,
      (edit rng) => jobs.horizon(edit rng, 1000, :in_file_order),
    )
    + time_jobs(
      "horizons across",
      5 * rounds,
      (edit rng) => jobs.horizon(edit rng, 1000, :across_file),
    )
  Log.line("{total.ms() / rounds} ms a round")
}
