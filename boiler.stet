// The boiler's interlock. It's the only code that decides whether the burner runs.

// `unknown` is for a boiler that may have been running until a moment ago. The others hold the time
// at which they began.
type State = unknown | firing(Duration) | resting(Duration)

// What the boiler was told, and when. Like all times here, that's on the clock of uptime.
pub data Command { at: Duration, fire: Bool }

pub type Boiler {
  pub readonly minimum_rest: Duration,
  pub readonly shortest_run: Duration,
  pub readonly commanded_at: Duration? = none,
  state: State = :unknown,

  // Every command so far, which only the proofs keep.
  pub readonly history: ProofOnly<List<Command>> = proof_only([]),
}
  // **Rest.** However long the history, no run comes too soon after a stop.
  claim every stop in 0..@history.size {
    every later in stop..@history.size {
      if is_stop(@history, stop) and @history[later].fire {
        @history[later].at - @history[stop].at >= @minimum_rest
      }
    }
  }
  claim @agrees_with_history()
  claim if @state is :resting(since) {
    any stop in 0..@history.size { is_stop(@history, stop) and @history[stop].at == since }
  }
  claim if @state is :firing(since) {
    (@commanded_at is some(latest) and since <= latest)
      and any first in 0..@history.size { is_lit_since(@history, first) }
  }
  claim every first in 0..@history.size {
    if is_lit_since(@history, first) { @state == :firing(@history[first].at) }
  }

// The first command counts as a stop, since nobody knows what came before it.
spec fn is_stop(history: [Command], index: Int) -> Bool {
  index == 0 or (0 < index < history.size and history[index - 1].fire and not history[index].fire)
}

// A run began with the command at `first`, and there's been no stop since.
spec fn is_lit_since(history: [Command], first: Int) -> Bool {
  0 <= first < history.size
    and (first == 0 or not history[first - 1].fire)
    and every index in first..history.size { history[index].fire }
}

spec fn Boiler.agrees_with_history(self) -> Bool {
  last = @history.last() else return @state is :unknown and @commanded_at is none
  @commanded_at == last.at
    and @state is not :unknown
    and last.fire == (@state is :firing(_))
    and every stop in 0..@history.size {
      if is_stop(@history, stop) {
        match @state {
          :resting(since) => @history[stop].at <= since <= last.at
          else => last.at - @history[stop].at >= @minimum_rest and @history[stop].at <= last.at
        }
      }
    }
}

pub spec fn Boiler.is_firing(self) -> Bool { @history.last() is some(last) and last.fire }

// It's running, or the minimum rest has passed since every stop.
pub spec fn Boiler.is_ready(self, uptime: Duration) -> Bool {
  last = @history.last() else return false
  last.fire or every stop in 0..@history.size {
    if is_stop(@history, stop) { uptime - @history[stop].at >= @minimum_rest }
  }
}

// It's off, and was told to stop less than `period` ago.
pub spec fn Boiler.has_stopped_within(self, period: Duration, uptime: Duration) -> Bool {
  last = @history.last() else return false
  not last.fire and any stop in 0..@history.size {
    is_stop(@history, stop) and uptime - @history[stop].at < period
  }
}

// It's off, and the minimum rest since a stop will have passed in just this long.
pub spec fn Boiler.has_rest_ending_in(self, wait: Duration, uptime: Duration) -> Bool {
  last = @history.last() else return false
  not last.fire and any stop in 0..@history.size {
    is_stop(@history, stop) and wait == @minimum_rest - (uptime - @history[stop].at)
  }
}

// It's firing, in a run that began less than `period` before `uptime`.
pub spec fn Boiler.was_lit_within(self, period: Duration, uptime: Duration) -> Bool {
  any first in 0..@history.size {
    is_lit_since(@history, first) and uptime - @history[first].at < period
  }
}

// It's firing, and its shortest run will have passed in just this long.
pub spec fn Boiler.has_run_ending_in(self, wait: Duration, uptime: Duration) -> Bool {
  any first in 0..@history.size {
    is_lit_since(@history, first) and wait == @shortest_run - (uptime - @history[first].at)
  }
}

pub fn Boiler.new(minimum_rest: Duration, shortest_run: Duration) -> Boiler {
  Boiler { minimum_rest, shortest_run }
}

// Returns how much longer the boiler has to rest, which is zero if it may fire.
pub fn Boiler.rest_left(self, uptime: Duration) -> Duration {
  match @state {
    :unknown => @minimum_rest
    :firing(_) => 0s
    :resting(since) => max(@minimum_rest - (uptime - since), 0s)
  }
}

// Returns how much is left of the shortest run, which is zero while the boiler is off.
pub fn Boiler.run_left(self, uptime: Duration) -> Duration {
  claim (result > 0s) == @was_lit_within(@shortest_run, uptime)
  claim if result > 0s { @has_run_ending_in(result, uptime) }

  if @state is :firing(since) { max(@shortest_run - (uptime - since), 0s) } else { 0s }
}

// Returns whether to fire. `has_demand` says that a room wants heat through a valve that's open,
// and `can_run_on` that there's an open valve to take the rest of the shortest run.
pub fn Boiler.command(edit self, uptime: Duration, has_demand: Bool, can_run_on: Bool) -> Bool {
  proved require if @commanded_at is some(before) { before <= uptime }
  claim if not has_demand {
    result == (can_run_on and (old self).was_lit_within(@shortest_run, uptime))
  }

  claim if result and not has_demand { @run_left(uptime) > 0s and @shortest_run > 0s }
  claim if has_demand and (old self).is_ready(uptime) { result }
  claim @history == old @history + [Command { at: uptime, fire: result }]
  claim @commanded_at == uptime

  fire = if has_demand { @rest_left(uptime) <= 0s } else { can_run_on and @run_left(uptime) > 0s }
  if fire and @state is not :firing(_) { @state = :firing(uptime) }
  if not fire and @state is not :resting(_) { @state = :resting(uptime) }

  @commanded_at = uptime
  @history = proof_only(@history + [Command { at: uptime, fire }])
  fire
}

// Returns how much of `overrun` is left since the boiler stopped, which is zero while it fires.
pub fn Boiler.overrun_left(self, uptime: Duration, overrun: Duration) -> Duration {
  claim (result > 0s) == @has_stopped_within(overrun, uptime)

  if @state is :resting(since) { max(overrun - (uptime - since), 0s) } else { 0s }
}
