// Finds the overhead rate that applies on a date.

part proofs/rates

import json { Json }
import time { Date }
import ./money { Percent }

// A rate for one activity, such as "on-campus research". It applies on both of its dates and
// between them. With no `through`, it applies until further notice.
pub data Rate { activity: Text, from: Date, through: Date? = none, percent: Percent }

// An award either follows the university's rates for an activity, or has its own for life.
pub type AwardRate = activity(Text) | locked(Percent)

pub AwardRate is Json { locked as "locked_percent" }

// Before the final rates and the reclassifications, or after them.
pub type Stage = provisional | final

pub type Source = locked | provisional | final

// The rate that an expense bears. `from` is when its period starts, and a locked rate has none.
pub data Applied { source: Source, percent: Percent, from: Date? = none }

pub type RateProblem =
  | ends_before_start(stage: Stage, rate: Rate)
  | overlap(stage: Stage, earlier: Rate, later: Rate)
  | never_provisional(Rate)

RateProblem is Shown {
  fn text(self) -> Text {
    match self {
      :ends_before_start(stage, rate) =>
        "the {stage.name} rate for {rate.activity} from {rate.from} ends before it starts"
      :overlap(stage, _, later) => "two {stage.name} rates for {later.activity} cover {later.from}"
      :never_provisional(rate) => "{rate.activity} has a final rate, but no provisional one"
    }
  }
}

pub spec fn applies(rate: Rate, activity: Text, date: Date) -> Bool {
  rate.activity == activity and rate.from <= date and (if rate.through is some(end) { date <= end })
}

// The rate that an award's expense should bear, going by the rates as the books list them.
pub spec fn proper_rate(
  provisional: [Rate],
  final: [Rate],
  award_rate: AwardRate,
  stage: Stage,
  date: Date,
) -> Applied? {
  match award_rate {
    :locked(percent) => Applied { source: :locked, percent }
    :activity(activity) => {
      settled = final.first_where(rate => applies(rate, activity, date))
      agreed = provisional.first_where(rate => applies(rate, activity, date))
      match (stage, settled, agreed) {
        (:final, some(rate), _) => Applied {
          source: :final,
          percent: rate.percent,
          from: rate.from,
        }
        (_, _, some(rate)) => Applied {
          source: :provisional,
          percent: rate.percent,
          from: rate.from,
        }
        else => none
      }
    }
  }
}

pub spec fn has_activity(listed: [Rate], activity: Text) -> Bool {
  any rate in listed { rate.activity == activity }
}

pub spec fn ends_before(earlier: Rate, later: Rate) -> Bool {
  earlier.through is some(end) and end < later.from
}

pub spec fn are_apart(a: Rate, b: Rate) -> Bool {
  a.activity != b.activity or ends_before(a, b) or ends_before(b, a)
}

// Whether each rate covers at least one day, and no two cover the same day for one activity.
pub spec fn is_consistent(listed: [Rate]) -> Bool {
  (every rate in listed { not ends_before(rate, rate) }) and every j in 0..listed.size {
    every i in 0..j { are_apart(listed[i], listed[j]) }
  }
}

pub spec fn are_valid(provisional: [Rate], final: [Rate]) -> Bool {
  is_consistent(provisional)
    and is_consistent(final)
    and every rate in final { has_activity(provisional, rate.activity) }
}

// Each activity's rates, in order of date. It borrows the lists that they came from.
pub type Schedule {
  provisional: Map<Text, List<Rate>>,
  final: Map<Text, List<Rate>>,
  pub readonly listed_provisional: [Rate],
  pub readonly listed_final: [Rate],
}
  claim is_index_of(@provisional, @listed_provisional)
  claim is_index_of(@final, @listed_final)
  claim are_valid(@listed_provisional, @listed_final)

fn Rate.covers(self, date: Date) -> Bool { @from <= date <= (@through else date) }

// The rates may come in any order, and the two sets needn't have the same periods.
pub fn Schedule.new(provisional: [Rate], final: [Rate]) -> Schedule {
  claim succeeds == are_valid(provisional, final)
  claim if succeeds {
    result.listed_provisional == provisional and result.listed_final == final
  }

  agreed = by_activity(provisional, :provisional)
  settled = by_activity(final, :final)

  // A misspelled activity would otherwise leave its awards at their provisional rates.
  if final.first_where(rate => not agreed.has(rate.activity)) is some(rate) {
    fail RateProblem.never_provisional(rate)
  }

  Schedule {
    provisional: agreed,
    final: settled,
    listed_provisional: provisional,
    listed_final: final,
  }
}

fn by_activity(rates: [Rate], stage: Stage) -> Map<Text, List<Rate>> {
  claim succeeds == is_consistent(rates)
  claim if succeeds { is_index_of(result, rates) }

  var groups = Map<Text, List<Rate>>()
  sorted = rates.sorted_by(rate => rate.from)
  proof order_is_ignored(sorted, rates)
  for at, rate in sorted {
    invariant is_consistent(sorted[..at])
    invariant is_index_of(groups, sorted[..at])

    if not rate.covers(rate.from) { fail RateProblem.ends_before_start(stage, rate) }

    edit group = groups.get_or_insert(rate.activity, [])
    if group.last() is some(earlier) and earlier.covers(rate.from) {
      fail RateProblem.overlap(stage, earlier, rate)
    }

    group.push(rate)
  }

  groups
}

// Returns none if no rate covers the date. At the final stage, a date that has no final rate yet
// keeps its provisional one.
pub fn Schedule.rate_on(self, award_rate: AwardRate, stage: Stage, date: Date) -> Applied? {
  // An award with a locked rate keeps that rate.
  claim if award_rate is :locked(percent) { result == Applied { source: :locked, percent } }
  claim result == proper_rate(@listed_provisional, @listed_final, award_rate, stage, date)

  match award_rate {
    :locked(percent) => Applied { source: :locked, percent }
    :activity(activity) => {
      if stage == :final and covering(@final, @listed_final, activity, date) is some(rate) {
        return Applied { source: :final, percent: rate.percent, from: rate.from }
      }

      rate = try covering(@provisional, @listed_provisional, activity, date)
      Applied { source: :provisional, percent: rate.percent, from: rate.from }
    }
  }
}

// Whether the rate is locked, or is for an activity that has a provisional rate.
pub fn Schedule.knows(self, award_rate: AwardRate) -> Bool {
  claim result
    == (award_rate is not :activity(activity) or has_activity(@listed_provisional, activity))

  match award_rate {
    :locked(_) => true
    :activity(activity) => @provisional.has(activity)
  }
}

// Only the claims use `listed`.
fn covering(rates: Map<Text, List<Rate>>, listed: [Rate], activity: Str, date: Date) -> read Rate? {
  proved require is_index_of(rates, listed)
  claim result == listed.first_where(rate => applies(rate, activity, date))

  periods = try rates.get(activity)
  started = periods.partition_point(rate => rate.from <= date)
  latest = try periods[..started].last()
  if latest.covers(date) { latest } else { none }
}
