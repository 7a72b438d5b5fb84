// Finds the highest rate that an award's spending could still bear.

part proofs/outlook

import time { Date }
import ./money { Percent }
import ./rates { AwardRate, Rate, Schedule }

pub const first_day = Date { year: 0, month: 1, day: 1 }
const last_day = Date { year: 9999, month: 12, day: 31 }

spec fn percent_on(day: Date, schedule: Schedule, award_rate: AwardRate) -> Percent? {
  rates.proper_rate(
    schedule.listed_provisional, schedule.listed_final, award_rate, :final, day,
  )?.percent
}

// An activity's rate on one day, in the final statement.
data Sample { activity: Text, day: Date, percent: Percent }

// A schedule, and each activity's peaks, which are the last days of the rates that are never
// reached again. The latest is first, so their rates rise.
pub type Outlook { pub readonly schedule: Schedule, peaks: Map<Text, List<Sample>> }
  claim are_peaks_for(@peaks, @schedule)

pub fn Outlook.new(take schedule: Schedule) -> Outlook {
  claim identical(result.schedule, old schedule)

  ends = ends_of(schedule)
  samples = ends.filter_map(((activity, day)) => {
    rate = try schedule.rate_on(:activity(activity), :final, day)
    Sample { activity, day, percent: rate.percent }
  })

  peaks = peaks_among(samples)
  proof peaks_cover_schedule(peaks, samples, ends, schedule)
  Outlook { schedule, peaks }
}

// The days on which an activity's rate can stop applying: its own last one, or the one before a
// final rate takes over.
fn ends_of(schedule: Schedule) -> List<(Text, Date)> {
  claim are_ends_of(result, schedule)

  schedule.listed_provisional.map(rate => (rate.activity, rate.through else last_day))
    + schedule.listed_final.map(rate => (rate.activity, rate.through else last_day))
    + schedule.listed_final.filter_map(rate => (rate.activity, try rate.from.plus_days(-1)))
}

fn peaks_among(samples: [Sample]) -> Map<Text, List<Sample>> {
  claim are_peaks_of(result, samples)

  var peaks = Map<Text, List<Sample>>()
  sorted = samples.sorted_by(sample => sample.day)
  for at, sample in reverse sorted {
    invariant are_peaks_of(peaks, sorted[at..])

    edit later = peaks.get_or_insert(sample.activity, [])
    if later.last() is some(peak) and peak.percent >= sample.percent { continue }
    later.push(sample)
  }

  peaks
}

// Returns the highest rate in the final statement on `since` or any later day, or none if none of
// those days has one.
pub fn Outlook.highest_percent(self, award_rate: AwardRate, since: Date) -> Percent? {
  claim every day: Date {
    if since <= day and percent_on(day, @schedule, award_rate) is some(percent) {
      result is some(highest) and percent <= highest
    }
  }

  claim if result is some(highest) {
    any day: Date {
      since <= day and percent_on(day, @schedule, award_rate) == highest
    }
  }

  match award_rate {
    :locked(percent) => percent
    :activity(activity) => {
      peaks = try @peaks.get(activity)
      ahead = peaks.partition_point(peak => peak.day >= since)
      peaks[..ahead].last()?.percent
    }
  }
}
