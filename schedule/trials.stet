// Runs every trial at a range of paces, on all cores.

import parallel

import ./absences { Absences }
import ./baseline { Baseline, baselines_of, suits_slower }
import ./fast { Runner, is_bounded }
import ./meaning { Run, largest_size, sum_of_futures, total_grows }
import ./rides { Rides }
import ./simulation { Future }
import ./start { Start }

// No number in a future is over 2^32, so the sum of this many fits in an Int.
pub const max_trials = 1 << 30

pub type TrialCount = Int where 1 <= it <= max_trials

// Only the first few baselines are kept between calls, so that more trials take no more memory.
pub const trials_at_once = 8

// A job stays with one trial for several paces, so that its baseline stays in the cache.
const paces_in_job = 12

pub type Trials {
  pub readonly start: read Start,
  pub readonly rides: read Rides,
  pub readonly count: TrialCount,
  pub readonly fastest: Size,
  first_baselines: List<Baseline>,
}
  claim @first_baselines.size == min(trials_at_once, @count)
    and are_from(0, @first_baselines, @start, @rides, @fastest)

pub fn Trials.new(start: Start, rides: Rides, count: TrialCount, fastest: Size) -> Trials {
  claim identical(result.start, start)
    and identical(result.rides, rides)
    and result.count == count
    and result.fastest == fastest

  first_baselines = baselines_of(start, rides, 0, min(trials_at_once, count), fastest)
  Trials { start, rides, count, fastest, first_baselines }
}

pub fn Trials.runner(self) -> Runner {
  claim result.is_for(@start, @rides)

  Runner(@start, @rides, @fastest)
}

// The first trial's future.
pub fn Trials.sample(self, edit runner: Runner, pace: Size) -> Future {
  proved require runner.is_for(@start, @rides) and pace <= @fastest
  claim runner.is_for(@start, @rides)

  runner.run(pace, @first_baselines[0])
}

// Returns the sum of the trials' futures, for each of `count` paces from `slowest` up.
pub fn Trials.totals(self, slowest: Size, count: Size) -> List<Future> {
  proved require slowest + count <= @fastest + 1
  claim result.size == count
    and every at, total in result { @is_total(total, slowest + at, @count) }

  days = @start.days() - 1
  var totals = List.filled(count, Future.zero(days))

  @add_futures(@first_baselines, slowest, edit totals, proof_only(0))
  var done = @first_baselines.size
  while done < @count {
    decreases @count - done

    baselines = baselines_of(@start, @rides, done, min(trials_at_once, @count - done), @fastest)
    @add_futures(baselines, slowest, edit totals, proof_only(done))
    done += baselines.size
  }

  totals
}

// One trial, at the paces from `first` up to `end`.
data Job { baseline: Size, first: Size, end: Size } where first <= end

// `done` is the number of trials that the totals already have.
fn Trials.add_futures(
  self,
  baselines: [Baseline],
  slowest: Size,
  edit totals: [Future],
  done: ProofOnly<Size>,
) {
  proved require 0 < baselines.size <= @count - done
    and are_from(done, baselines, @start, @rides, @fastest)
  proved require slowest + totals.size <= @fastest + 1
    and every at, total in totals { @is_total(total, slowest + at, done) }
  claim every at, total in totals { @is_total(total, slowest + at, done + baselines.size) }

  jobs = jobs_for(baselines.size, totals.size)

  // An app's release can't prove what `run_job` requires through `parallel.map`.
  results = parallel.filled_by(jobs.size, at => @run_job(jobs[at], baselines, slowest, done))
  for at, futures in results {
    invariant every i, total in totals {
      @is_total(total, slowest + i, done + trials_before(at, i, jobs, baselines.size))
    }

    job = jobs[at]
    prove job.end <= totals.size and @are_results(futures, job, slowest, done)
    for back, future in futures {
      invariant every i, total in totals {
        @is_total(
          total,
          slowest + i,
          done + trials_before(at, i, jobs, baselines.size) + Int(job.end - back <= i < job.end),
        )
      }

      i = job.end - 1 - back
      spec was = totals[i]
      totals[i].add(future)
      proof total_grows(
        Run { course: @start.course, rides: @rides, pace: slowest + i, trial: done + job.baseline },
        @start.days() - 1,
        was,
        future,
        totals[i],
      )
    }
  }
}

// The fastest paces take longest, so they go first.
fn jobs_for(baselines: Size, paces: Size) -> List<Job> {
  proved require baselines > 0
  claim are_jobs(result, baselines, paces) and is_next(result, result.size, baselines, paces, 0, 0)

  var jobs = List<Job>(), end = paces
  while end > 0 {
    decreases end

    first = max(0, end - paces_in_job)
    for baseline in 0..baselines {
      invariant if baseline == 0 {
        is_next(jobs, jobs.size, baselines, paces, 0, end)
      } else {
        jobs.last() == Job { baseline: baseline - 1, first, end }
      }

      jobs.push(Job { baseline, first, end })
    }

    end = first
  }

  jobs
}

// Returns a future for each of the job's paces, fastest first.
fn Trials.run_job(
  self,
  job: Job,
  baselines: [Baseline],
  slowest: Size,
  done: ProofOnly<Size>,
) -> List<Future> {
  proved require job.baseline < baselines.size
    and are_from(done, baselines, @start, @rides, @fastest)
    and slowest + job.end <= @fastest + 1
  claim @are_results(result, job, slowest, done)

  var runner = @runner(), futures = List<Future>()
  for back in 0..job.end - job.first {
    pace = slowest + job.end - 1 - back
    proof suits_slower(baselines[job.baseline], @start, @rides, @fastest, pace)
    futures.push(runner.run(pace, baselines[job.baseline]))
  }

  futures
}

// The terms that the claims use.

spec fn are_from(
  first: Int,
  baselines: [Baseline],
  start: Start,
  rides: Rides,
  fastest: Size,
) -> Bool {
  every at, baseline in baselines {
    baseline.trial == first + at and baseline.suits(start, rides, fastest)
  }
}

spec fn Trials.is_future(self, future: Future, pace: Int, trial: Int) -> Bool {
  0 <= pace <= @fastest
    and 0 <= trial <= largest_size
    and is_bounded(future, @start.days())
    and Run { course: @start.course, rides: @rides, pace, trial }.world(@start.days()).outcome
      .matches(future)
}

spec fn Trials.are_results(self, futures: [Future], job: Job, slowest: Size, done: Size) -> Bool {
  futures.size == job.end - job.first and every back, future in futures {
    @is_future(future, slowest + job.end - 1 - back, done + job.baseline)
  }
}

// It's the sum of the first few trials' futures at this pace.
pub spec fn Trials.is_total(self, total: Future, pace: Int, trials: Int) -> Bool {
  most = trials << 32
  0 <= pace <= @fastest
    and sum_of_futures(@start.course, @rides, pace, @start.days() - 1, trials, Absences {})
      .matches(total)
    and 0 <= total.new_cards <= most
    and 0 <= total.full_days <= most
    and 0 <= total.short_days <= most
    and every seconds in total.backlog_seconds { 0 <= seconds <= most }
}

// The jobs go through each trial for one range of paces, and then move to the next range down.
spec fn are_jobs(jobs: [Job], baselines: Int, paces: Int) -> Bool {
  every at, job in jobs {
    job.baseline < baselines
      and job.end <= paces
      and is_next(jobs, at, baselines, paces, job.baseline, job.end)
      and (job.baseline == 0 or (at > 0 and job.first == jobs[at - 1].first))
  }
}

spec fn is_next(jobs: [Job], at: Int, baselines: Int, paces: Int, baseline: Int, end: Int) -> Bool {
  last = jobs.get(at - 1) else return baseline == 0 and end == paces
  if last.baseline + 1 < baselines {
    baseline == last.baseline + 1 and end == last.end
  } else {
    baseline == 0 and end == last.first
  }
}

// How many trials the jobs before this one have run at a pace.
spec fn trials_before(at: Int, pace: Int, jobs: [Job], baselines: Int) -> Int {
  job = jobs.get(at) else return baselines
  if pace >= job.end { baselines } else if pace >= job.first { job.baseline } else { 0 }
}
