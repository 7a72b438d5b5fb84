part of outlook

spec fn are_ends_of(ends: [(Text, Date)], schedule: Schedule) -> Bool {
  (every rate in schedule.listed_provisional {
    ends.has((rate.activity, rate.through else last_day))
  })
    and (every rate in schedule.listed_final {
      ends.has((rate.activity, rate.through else last_day))
    })
    and every rate in schedule.listed_final {
      if rate.from.plus_days(-1) is some(eve) { ends.has((rate.activity, eve)) }
    }
}

// Whether the sample has the rate that its activity bears on its day.
spec fn matches_schedule(sample: Sample, schedule: Schedule) -> Bool {
  percent_on(sample.day, schedule, :activity(sample.activity)) == sample.percent
}

spec fn are_samples_of(samples: [Sample], ends: [(Text, Date)], schedule: Schedule) -> Bool {
  (every sample in samples { matches_schedule(sample, schedule) }) and every end in ends {
    if percent_on(end.1, schedule, :activity(end.0)) is some(percent) {
      samples.has(Sample { activity: end.0, day: end.1, percent })
    }
  }
}

// Whether the days fall and the rates rise.
spec fn is_rising(peaks: [Sample]) -> Bool {
  every j in 0..peaks.size {
    every i in 0..j {
      peaks[i].day >= peaks[j].day and peaks[i].percent <= peaks[j].percent
    }
  }
}

// Whether the activity has a peak that's no earlier and no lower.
spec fn is_topped(
  activity: Text,
  day: Date,
  percent: Percent,
  peaks: Map<Text, List<Sample>>,
) -> Bool {
  peaks.get(activity) is some(own)
    and any peak in own { peak.day >= day and peak.percent >= percent }
}

spec fn are_peaks_of(peaks: Map<Text, List<Sample>>, samples: [Sample]) -> Bool {
  (every sample in samples {
    is_topped(sample.activity, sample.day, sample.percent, peaks)
  })
    and every activity: Text {
      if peaks.get(activity) is some(own) {
        is_rising(own) and every peak in own { peak.activity == activity and samples.has(peak) }
      }
    }
}

// Whether each peak is one of the schedule's rates, and every day's rate is topped by a peak.
spec fn are_peaks_for(peaks: Map<Text, List<Sample>>, schedule: Schedule) -> Bool {
  (every activity: Text {
    if peaks.get(activity) is some(own) {
      is_rising(own) and every peak in own {
        peak.activity == activity and matches_schedule(peak, schedule)
      }
    }
  })
    and every activity: Text {
      every day: Date {
        if percent_on(day, schedule, :activity(activity)) is some(percent) {
          is_topped(activity, day, percent, peaks)
        }
      }
    }
}

proof fn eve_is_just_before(day: Date, later: Date) {
  require day < later
  claim later.plus_days(-1) is some(eve) and day <= eve < later
  claim if later.plus_days(-1) is some(eve) {
    every other: Date { other <= eve or other >= later }
  }

  if later.plus_days(-1) is some(eve) {
    prove every other: Date { other <= eve or other >= later } by {
      time.epoch_day_is_monotonic(eve, other)
    }
  }
}

// A day's rate still applies on one of the ends, on that day or later.
proof fn rate_lasts_to_an_end(activity: Text, day: Date, ends: [(Text, Date)], schedule: Schedule) {
  spec provisional = schedule.listed_provisional
  spec final = schedule.listed_final
  spec percent = percent_on(day, schedule, :activity(activity))

  require are_ends_of(ends, schedule), percent is not none

  claim any end in ends {
    end.0 == activity
      and end.1 >= day
      and percent_on(end.1, schedule, :activity(activity)) == percent
  }

  if final.first_where(rate => rates.applies(rate, activity, day)) is some(rate) {
    rates.only_one_applies(rate, rate.through else last_day, final)
  } else if provisional.first_where(rate => rates.applies(rate, activity, day)) is some(rate) {
    spec end = rate.through else last_day
    if final
          .filter(other => other.activity == activity and day < other.from <= end)
          .min_by(other => other.from)
        is some(next) {
      eve_is_just_before(day, next.from)
      if next.from.plus_days(-1) is some(eve) {
        prove every other in final { not rates.applies(other, activity, eve) }
        rates.only_one_applies(rate, eve, provisional)
      }
    } else {
      prove every other in final { not rates.applies(other, activity, end) }
      rates.only_one_applies(rate, end, provisional)
    }
  }
}

proof fn peaks_cover_schedule(
  peaks: Map<Text, List<Sample>>,
  samples: [Sample],
  ends: [(Text, Date)],
  schedule: Schedule,
) {
  require are_peaks_of(peaks, samples), are_samples_of(samples, ends, schedule)
  require are_ends_of(ends, schedule)
  claim are_peaks_for(peaks, schedule)

  prove every activity: Text {
    every day: Date {
      if percent_on(day, schedule, :activity(activity)) is some(percent) {
        is_topped(activity, day, percent, peaks)
      }
    }
  } by {
    rate_lasts_to_an_end(activity, day, ends, schedule)
  }
}
