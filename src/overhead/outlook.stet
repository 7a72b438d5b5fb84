// Finds the highest rate that an award's spending could still bear.

part proofs/outlook

import time { Date }
import ./money { Percent }
import ./rates { AwardRate, Rate, Schedule }

pub const first_day = Date { year: 0, month: 1, day: 1 }
const last_day = Date { year: 9999, month: 12, day: 31 }

spec fn percent_on(
  day: Date,
  provisional: [Rate],
  final: [Rate],
  award_rate: AwardRate,
) -> Percent? {
  rates.proper_rate(provisional, final, award_rate, :final, day)?.percent
}

// An activity's rate on one day, in the final statement.
data Sample { activity: Text, day: Date, percent: Percent }

// Each activity's peaks, which are the last days of the rates that are never reached again. The
// latest is first, so their rates rise. Claims also need the lists that they came from.
pub type Outlook {
  peaks: Map<Text, List<Sample>>,
  pub readonly listed_provisional: ProofOnly<List<Rate>>,
  pub readonly listed_final: ProofOnly<List<Rate>>,
}
  claim are_true_peaks(@peaks, @listed_provisional, @listed_final)

pub fn Outlook.new(schedule: Schedule, provisional: [Rate], final: [Rate]) -> Outlook {
  proved require schedule.listed_provisional == provisional, schedule.listed_final == final
  proved require rates.are_valid(provisional, final)
  claim result.listed_provisional == provisional and result.listed_final == final

  ends = ends_of(provisional, final)
  samples = ends.filter_map(((activity, day)) => {
    rate = try schedule.rate_on(:activity(activity), :final, day)
    Sample { activity, day, percent: rate.percent }
  })

  peaks = peaks_among(samples)
  proof peaks_are_true(peaks, samples, ends, provisional, final)
  Outlook { peaks, listed_provisional: proof_only(provisional), listed_final: proof_only(final) }
}

// The days on which an activity's rate can stop applying: its own last one, or the one before a
// final rate takes over.
fn ends_of(provisional: [Rate], final: [Rate]) -> List<(Text, Date)> {
  claim are_ends_of(result, provisional, final)

  provisional.map(rate => (rate.activity, rate.through else last_day))
    + final.map(rate => (rate.activity, rate.through else last_day))
    + final.filter_map(rate => (rate.activity, try rate.from.plus_days(-1)))
}

fn peaks_among(samples: [Sample]) -> Map<Text, List<Sample>> {
  claim are_peaks_of(result, samples)

  var peaks = Map<Text, List<Sample>>()
  sorted = samples.sorted_by(sample => sample.day)
  for at, sample in reverse sorted {
    invariant are_peaks_of(peaks, sorted[at..])

    edit later = peaks.get_or_insert(sample.activity, [])
    if later.last() is some(peak) and peak.percent >= sample.percent { continue }
    later.push(sample)
  }

  peaks
}

// Returns the highest rate in the final statement on `since` or any later day, or none if none of
// those days has one.
pub fn Outlook.highest_percent(self, award_rate: AwardRate, since: Date) -> Percent? {
  claim every day: Date {
    if since <= day
        and percent_on(day, @listed_provisional, @listed_final, award_rate) is some(percent) {
      result is some(highest) and percent <= highest
    }
  }

  claim if result is some(highest) {
    any day: Date {
      since <= day and percent_on(day, @listed_provisional, @listed_final, award_rate) == highest
    }
  }

  match award_rate {
    :locked(percent) => percent
    :activity(activity) => {
      peaks = try @peaks.get(activity)
      ahead = peaks.partition_point(peak => peak.day >= since)
      peaks[..ahead].last()?.percent
    }
  }
}
