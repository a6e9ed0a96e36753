// The rules about offsets, which compare the reports of two lists of sites.
part of report

// Whatever the other rows of the list hold, offsets included, a site's entry is the same.
pub proof fn offset_changes_no_other_site(
  listed: [Site],
  edited: [Site],
  fetched: weather.Fetched,
  first_hour: FirstHour,
  plan_rows: [plans.Row],
  spare_hours: Size,
  at: Size,
) {
  require at < listed.size, edited.size == listed.size, fetched.answers.size == listed.size
  require identical(listed[at], edited[at])

  claim if Plans.new(plan_rows, listed, first_hour.start) returns planned
      and Plans.new(plan_rows, edited, first_hour.start) returns replanned
      and Report.new(listed, fetched, first_hour, planned, spare_hours) returns first
      and Report.new(edited, fetched, first_hour, replanned, spare_hours) returns second {
    identical(first.entries[at], second.entries[at])
  }
}

// From the same hours, a larger offset never gives a larger load in any of them.
pub proof fn larger_offset_never_allows_more(
  cooler: Site,
  hotter: Site,
  hours: [ambient.Hour],
  first_minutes: Minutes,
  hour: Size,
) {
  require differ_by_larger_offset(cooler, hotter), hour < hours.size
  claim if rate(cooler, hours, first_minutes) returns more
      and rate(hotter, hours, first_minutes) returns less {
    less[hour].allowance.load <= more[hour].allowance.load
  }

  ambients_are_ordered(hours, cooler.offset(), hotter.offset())
  if rate(cooler, hours, first_minutes) returns more
      and rate(hotter, hours, first_minutes) returns less {
    thermal.hotter_never_allows_more(
      cooler.conditions(first_minutes, more.map(row => row.celsius)),
      hotter.conditions(first_minutes, less.map(row => row.celsius)),
      hour,
    )
  }
}

// Nor does it give a larger spare from hour `first`, or a larger cap, or make a plan fit.
pub proof fn larger_offset_never_spares_more(
  cooler: Site,
  hotter: Site,
  hours: [ambient.Hour],
  first_minutes: Minutes,
  loads: List<Percent>,
  spare_hours: Size,
  first: Size,
) {
  require differ_by_larger_offset(cooler, hotter)
  require loads.size == hours.size, 1 <= spare_hours, first + spare_hours <= hours.size
  claim if rate(cooler, hours, first_minutes) returns cool_rows
      and rate(hotter, hours, first_minutes) returns hot_rows
      and verdict_of(
        cooler,
        :rated(cool_rows),
        :complete(loads),
        first_minutes,
        spare_hours,
      ) returns better
      and verdict_of(
        hotter,
        :rated(hot_rows),
        :complete(loads),
        first_minutes,
        spare_hours,
      ) returns worse {
    match (better, worse) {
      (:judged(_, :fits(more)), :judged(_, :fits(less))) => less[first] <= more[first]
      (:judged(_, :fits(_)), :judged(_, :over(_, _))) => true
      (:judged(_, :over(_, higher)), :judged(_, :over(_, lower))) =>
        (lower else -1) <= (higher else -1)
      _ => false
    }
  }

  ambients_are_ordered(hours, cooler.offset(), hotter.offset())
  if rate(cooler, hours, first_minutes) returns cool_rows
      and rate(hotter, hours, first_minutes) returns hot_rows {
    conditions = cooler.conditions(first_minutes, cool_rows.map(row => row.celsius))
    warmed = hotter.conditions(first_minutes, hot_rows.map(row => row.celsius))
    thermal.hotter_or_heavier_is_never_better(conditions, warmed, loads, loads, spare_hours, first)
  }
}

spec fn differ_by_larger_offset(cooler: Site, hotter: Site) -> Bool {
  identical(hotter, Site { ..cooler, ambient_offset_c: hotter.ambient_offset_c })
    and (cooler.ambient_offset_c else 0) <= (hotter.ambient_offset_c else 0)
}

proof fn ambients_are_ordered(hours: [ambient.Hour], smaller: Offset, larger: Offset) {
  require smaller <= larger
  claim every hour in hours {
    with_offset(hour.celsius, smaller) <= with_offset(hour.celsius, larger)
  }
}
