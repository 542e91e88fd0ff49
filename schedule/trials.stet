// Runs every trial at a range of paces, on all cores.

import parallel

import ./baseline { Baseline, baselines_of }
import ./fast { Runner }
import ./simulation { Future, Rides }
import ./start { Start }

// Only the first few baselines are kept between calls, so that more trials take no more memory.
const trials_at_once = 8

// A job stays with one trial for several paces, so that its baseline stays in the cache.
const paces_in_job = 12

pub type Trials {
  start: read Start,
  rides: read Rides,
  count: Size,
  fastest: Size,
  first_baselines: List<Baseline>,
}

pub fn Trials.new(start: Start, rides: Rides, count: Size, fastest: Size) -> Trials {
  var trials = Trials { start, rides, count, fastest, first_baselines: [] }
  trials.first_baselines = trials.baselines_from(0)
  trials
}

fn Trials.baselines_from(self, first: Size) -> List<Baseline> {
  baselines_of(@start, @rides, first, min(trials_at_once, @count - first), @fastest)
}

pub fn Trials.runner(self) -> Runner { Runner(@start, @rides, @fastest) }

// The first trial's future.
pub fn Trials.sample(self, edit runner: Runner, pace: Size) -> Future {
  runner.run(pace, @first_baselines[0])
}

// Returns the sum of the trials' futures, for each of `count` paces from `slowest` up.
pub fn Trials.totals(self, slowest: Size, count: Size) -> List<Future> {
  var totals = List.filled(count, Future.zero(@start.days() - 1))
  @add_futures(@first_baselines, slowest, edit totals)
  for first in trials_at_once..@count by trials_at_once {
    @add_futures(@baselines_from(first), slowest, edit totals)
  }

  totals
}

data Job { baseline: Size, first: Size, end: Size }

fn Trials.add_futures(self, baselines: [Baseline], slowest: Size, edit totals: [Future]) {
  // The fastest paces take longest, so they go first.
  var jobs = List<Job>()
  for done in 0..totals.size by paces_in_job {
    end = totals.size - done
    for baseline in 0..baselines.size {
      jobs.push(Job { baseline, first: max(0, end - paces_in_job), end })
    }
  }

  results = parallel.map(jobs, job => {
    var runner = @runner()
    List.filled_by(
      job.end - job.first,
      back => runner.run(slowest + job.end - 1 - back, baselines[job.baseline]),
    )
  })

  for at, futures in results {
    for back, future in futures { totals[jobs[at].end - 1 - back].add(future) }
  }
}
