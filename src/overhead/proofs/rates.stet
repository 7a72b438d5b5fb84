part of rates

// Whether each period has at least one day, and is over before the later ones start.
spec fn is_in_order(periods: [Rate]) -> Bool {
  (every rate in periods { not ends_before(rate, rate) }) and every j in 0..periods.size {
    every i in 0..j { ends_before(periods[i], periods[j]) }
  }
}

// Whether `groups` has just the listed rates, each under its activity and in order of date.
spec fn is_index_of(groups: Map<Text, List<Rate>>, listed: [Rate]) -> Bool {
  (every rate in listed {
    groups.get(rate.activity) is some(periods) and periods.has(rate)
  })
    and every activity: Text {
      if groups.get(activity) is some(periods) {
        periods.size > 0
          and is_in_order(periods)
          and every rate in periods { rate.activity == activity and listed.has(rate) }
      }
    }
}

proof fn order_is_ignored(sorted: [Rate], listed: [Rate]) {
  require is_permutation(sorted, listed)
  claim is_consistent(sorted) == is_consistent(listed)
}

pub proof fn only_one_applies(rate: Rate, day: Date, listed: [Rate]) {
  require is_consistent(listed), listed.has(rate), applies(rate, rate.activity, day)
  claim listed.first_where(other => applies(other, rate.activity, day)) == rate
}
