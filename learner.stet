// Fits a room's rates to its readings. Cooling is measured while the heating is off. Warming is
// measured while it's on, as the rise plus what must have been lost meanwhile. The soak is
// measured in their place while the walls are taking much of it: late in a run, and just after one.

import ./thermal {
  Rates, hours, is_possible_cooling, is_possible_soak, is_possible_warming, remembered_samples,
}

// `is_heated` is about the time from this sample until the next.
pub data Sample { uptime: Duration, temperature: F64, outside: F64, is_heated: Bool, soaking: F64 }

// A run of samples with nothing amiss between them, and the heating either on or off throughout.
type Stretch {
  is_heated: Bool,

  // The radiators are still warming up or cooling down until this time.
  settles_at: Duration,

  // The measurement that's under way runs from `first` to `last`.
  first: Sample,
  last: Sample,

  // The room's lead over the outside, and the walls' soaking, added up over that time.
  degree_hours: F64 = 0.0,
  soaking_hours: F64 = 0.0,

  // When a door was first reported open, if that's happened since `last`.
  door_opened_at: Duration? = none,
}

// New rates that haven't been adopted yet.
data Proposal { rates: Rates, made_at: Duration }

pub type Learner { pub readonly rates: Rates, stretch: Stretch? = none, proposal: Proposal? = none }
  // A daemon that couldn't restart with its saved rates would leave the hall to freeze.
  claim @rates.is_possible() and if @proposal is some(proposal) { proposal.rates.is_possible() }

// A draught takes a while to notice, so a measurement only counts if all stays well for this long.
const probation = 20m

const radiator_warm_up = 20m
const radiator_cool_down = 45m

// Anything might have happened in a longer silence.
const longest_silence = 15m

// A door that's shut again in less than this was only letting people through.
const longest_passage = 5m

// These make a measurement large beside a sensor's steps, which are about a tenth of a degree.
const warming_window = 30m
const cooling_degree_hours = 10.0
const cooling_fall = 1.5
const least_cooling_lead = 3.0

// A run's last measurement may be shorter, or a quick room, whose runs are short, would have none.
const final_warming_window = 10m

// With this much soaking, it's the soak that's measured. A run gets there in about two hours, by
// when even slow radiators are hot. A quick room has no such runs, and is measured as it cools.
const heated_soaking = 0.6
const unheated_soaking = 0.25

pub fn Learner.new(rates: Rates) -> Learner {
  proved require rates.is_possible()

  Learner { rates }
}

// The three `keep` methods are called in place of `observe`, for a reading that mustn't be learned
// from. None changes the rates, and each is named for what it keeps of the work in hand.

// Something has happened that may have spoiled whatever hasn't been adopted yet.
pub fn Learner.keep_only_rates(edit self) { (@stretch, @proposal) = (none, none) }

// A booking or a door has ended the stretch. A preheat that's too short is cut off like this every
// time, so what it has shown of a slower room is kept. A quicker one may only be the warmth of
// people who came early.
pub fn Learner.keep_slower_warming(edit self) { (@stretch, @proposal) = (none, @slower_warming()) }

// A door is open. Heating is measured across a short opening, or a door that's in regular use would
// cut off every run. What it lets out makes the room seem slower, as it will be in its next
// preheat. Cooling isn't, since a room may lose as much by the door as it otherwise would in hours.
pub fn Learner.keep_heated_stretch(edit self, uptime: Duration, is_heated: Bool) {
  claim @has_skipped_reading_since(old self)

  if edit @stretch is some(stretch) and stretch.is_heated and is_heated {
    stretch.door_opened_at = stretch.door_opened_at else uptime
  } else {
    @keep_slower_warming()
  }
}

// Returns the newest rates if the stretch were to end now, but only if their warming is slower.
fn Learner.slower_warming(self) -> Proposal? {
  var proposal = @proposal
  if @stretch is some(stretch) and stretch.is_heated and stretch.is_long_enough(is_ending: true) {
    proposal = Proposal { rates: stretch.fit(@latest_rates()), made_at: stretch.last.uptime }
  }

  is_slower = proposal is some(found) and found.rates.warming < @rates.warming
  if is_slower { proposal } else { none }
}

// Its rates haven't changed since `before`, and it holds nothing from any reading since. It has
// either only noted the time, or ended its stretch with what it held before.
pub spec fn Learner.has_skipped_reading_since(self, before: Learner) -> Bool {
  identical(@rates, before.rates)
    and if @stretch is some(stretch) {
      identical(@proposal, before.proposal)
        and before.stretch is some(was)
        and identical(stretch, Stretch { ..was, door_opened_at: stretch.door_opened_at })
    } else {
      identical(@proposal, before.slower_warming())
    }
}

// It has skipped the reading or kept only its rates, and so has taken nothing in.
pub spec fn Learner.has_learned_nothing_since(self, before: Learner) -> Bool {
  @has_skipped_reading_since(before) or @holds_only(before.rates)
}

// It has these rates, and holds no reading that could change them later.
pub spec fn Learner.holds_only(self, rates: Rates) -> Bool {
  identical(@rates, rates) and @stretch is none and @proposal is none
}

pub fn Learner.observe(edit self, sample: Sample) {
  if @stretch is some(before)
      and before.door_opened_at is some(opened)
      and sample.uptime - opened >= longest_passage {
    @keep_slower_warming()
  }

  if @stretch is some(before) and sample.uptime - before.last.uptime > longest_silence {
    @keep_only_rates()
  }

  if @proposal is some(proposal) and sample.uptime - proposal.made_at >= probation {
    (@rates, @proposal) = (proposal.rates, none)
  }

  var stretch = @stretch else Stretch.begin(sample)
  stretch.extend(sample)

  // A measurement runs on while another is on probation, so that they can't put it off for ever.
  is_ending = sample.is_heated != stretch.is_heated
  if (is_ending or @proposal is none) and stretch.is_long_enough(is_ending) {
    @proposal = Proposal { rates: stretch.fit(@latest_rates()), made_at: sample.uptime }
    stretch.measure_from(sample)
  }

  @stretch = if is_ending { Stretch.begin(sample) } else { stretch }
}

fn Learner.latest_rates(self) -> Rates { @proposal?.rates else @rates }

fn Stretch.begin(sample: Sample) -> Stretch {
  settles_at = sample.uptime + if sample.is_heated { radiator_warm_up } else { radiator_cool_down }
  Stretch { is_heated: sample.is_heated, settles_at, first: sample, last: sample }
}

fn Stretch.measure_from(edit self, sample: Sample) {
  (@first, @last, @degree_hours, @soaking_hours) = (sample, sample, 0.0, 0.0)
}

fn Stretch.extend(edit self, sample: Sample) {
  @door_opened_at = none
  lead = (@last.temperature - @last.outside + sample.temperature - sample.outside) / 2.0
  if @last.uptime < @settles_at or (not @is_heated and lead < least_cooling_lead) {
    @measure_from(sample)
  } else {
    time = hours(sample.uptime - @last.uptime)
    @degree_hours += lead * time
    @soaking_hours += (@last.soaking + sample.soaking) / 2.0 * time
    @last = sample
  }
}

fn Stretch.is_long_enough(self, is_ending: Bool) -> Bool {
  if not @is_heated {
    return @degree_hours >= cooling_degree_hours
      or @first.temperature - @last.temperature >= cooling_fall
  }

  @last.uptime - @first.uptime >= if is_ending { final_warming_window } else { warming_window }
}

// A rate that no room could have is ignored. It comes from sunshine, say, or an empty oil tank.
// The new average is checked too, so that nothing depends on how it's rounded.
fn Stretch.fit(self, rates: Rates) -> Rates {
  claim if rates.is_possible() { result.is_possible() }

  rise = @last.temperature - @first.temperature
  time = hours(@last.uptime - @first.uptime)
  soaked = rates.soak * @soaking_hours

  // This is what the radiators added, less what the walls took.
  kept = rise + rates.cooling * @degree_hours
  if @is_heated and not is_possible_warming(kept / time) { return rates }

  if @soaking_hours / time >= if @is_heated { heated_soaking } else { unheated_soaking } {
    added = if @is_heated { rates.warming * time } else { 0.0 }
    return with_soak(rates, (added - kept) / @soaking_hours)
  }

  if @is_heated {
    measured = (kept + soaked) / time
    (warming, warming_samples) = blend(rates.warming, rates.warming_samples, measured)
    if is_possible_warming(measured) and is_possible_warming(warming) {
      return Rates { ..rates, warming, warming_samples }
    }
  } else {
    measured = (-rise - soaked) / @degree_hours
    (cooling, cooling_samples) = blend(rates.cooling, rates.cooling_samples, measured)
    if is_possible_cooling(measured) and is_possible_cooling(cooling) {
      return Rates { ..rates, cooling, cooling_samples }
    }
  }

  rates
}

// Walls take no more than the radiators give, so far more than that is an unnoticed door or the
// like. Light walls measure below 0 as often as above, and both have to count toward the average.
fn with_soak(rates: Rates, measured: F64) -> Rates {
  // There's no first guess, so the first measurement stands in for one.
  before = if rates.soak_samples == 0 { measured } else { rates.soak }
  (average, soak_samples) = blend(before, rates.soak_samples, measured)
  soak = max(average, 0.0)
  is_possible = measured.abs() <= 2.0 * rates.warming and is_possible_soak(soak)
  if is_possible { Rates { ..rates, soak, soak_samples } } else { rates }
}

// Returns the new average and count. The first guess counts as a measurement, and old ones fade,
// so that the rates follow the seasons.
fn blend(average: F64, samples: u8, measured: F64) -> (F64, u8) {
  count = if samples < remembered_samples { samples + 1 } else { remembered_samples }
  (average + (measured - average) / (F64(count) + 1.0), count)
}
