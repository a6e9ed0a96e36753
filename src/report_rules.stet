// The rules about offsets, which compare the reports of two lists of sites.
part of report

spec fn differ_by_larger_offset(cooler: Site, hotter: Site) -> Bool {
  identical(hotter, Site { ..cooler, ambient_offset_c: hotter.ambient_offset_c })
    and (cooler.ambient_offset_c else 0) <= (hotter.ambient_offset_c else 0)
}

// Whatever the other rows of the list hold, offsets included, a site's entry is the same.
pub proof fn offset_changes_no_other_site(
  listed: [Site],
  edited: [Site],
  fetched: weather.Fetched,
  first_hour: FirstHour,
  plan_rows: [plans.Row],
  spare_hours: Size,
  at: Size,
) {
  require at < listed.size, edited.size == listed.size, fetched.answers.size == listed.size
  require identical(listed[at], edited[at])

  claim if Plans.new(plan_rows, listed, first_hour.start) returns planned
      and Plans.new(plan_rows, edited, first_hour.start) returns replanned
      and Report.new(listed, fetched, first_hour, planned, spare_hours) returns first
      and Report.new(edited, fetched, first_hour, replanned, spare_hours) returns second {
    identical(first.entries[at], second.entries[at])
  }
}

// From the same hours, a larger offset never gives a larger load in any of them.
pub proof fn larger_offset_never_allows_more(
  cooler: Site,
  hotter: Site,
  hours: List<Hour>,
  plan: Plan?,
  first_minutes: Minutes,
  spare_hours: Size,
  hour: Size,
) {
  require differ_by_larger_offset(cooler, hotter), hour < hours.size
  claim if Entry.new(cooler, :complete(hours), plan, first_minutes, spare_hours) returns better
      and Entry.new(hotter, :complete(hours), plan, first_minutes, spare_hours) returns worse {
    better.outcome is :rated(more)
      and worse.outcome is :rated(less)
      and less[hour].allowance.load <= more[hour].allowance.load
  }

  ambients_are_ordered(hours, cooler.offset(), hotter.offset())
  if Entry.new(cooler, :complete(hours), plan, first_minutes, spare_hours) returns better
      and Entry.new(hotter, :complete(hours), plan, first_minutes, spare_hours) returns worse
      and better.outcome is :rated(more)
      and worse.outcome is :rated(less) {
    thermal.hotter_never_allows_more(
      cooler.conditions(first_minutes, more.map(row => row.celsius)),
      hotter.conditions(first_minutes, less.map(row => row.celsius)),
      hour,
    )
  }
}

// Nor does it give a larger spare from hour `first`, or a larger cap, or make a plan fit.
pub proof fn larger_offset_never_spares_more(
  cooler: Site,
  hotter: Site,
  hours: List<Hour>,
  loads: List<Percent>,
  first_minutes: Minutes,
  spare_hours: Size,
  first: Size,
) {
  spec plan = some(Plan.complete(loads))

  require differ_by_larger_offset(cooler, hotter)
  require loads.size == hours.size, 1 <= spare_hours, first + spare_hours <= hours.size

  claim if Entry.new(cooler, :complete(hours), plan, first_minutes, spare_hours) returns better
      and Entry.new(hotter, :complete(hours), plan, first_minutes, spare_hours) returns worse {
    better.verdict is some(:judged(_, cool))
      and worse.verdict is some(:judged(_, hot))
      and match (cool, hot) {
        (:fits(more), :fits(less)) => less[first] <= more[first]
        (:fits(_), :over(_, _)) => true
        (:over(_, higher), :over(_, lower)) => (lower else -1) <= (higher else -1)
        (:over(_, _), :fits(_)) => false
      }
  }

  ambients_are_ordered(hours, cooler.offset(), hotter.offset())
  if Entry.new(cooler, :complete(hours), plan, first_minutes, spare_hours) returns better
      and Entry.new(hotter, :complete(hours), plan, first_minutes, spare_hours) returns worse
      and better.outcome is :rated(cool_rows)
      and worse.outcome is :rated(hot_rows) {
    conditions = cooler.conditions(first_minutes, cool_rows.map(row => row.celsius))
    warmed = hotter.conditions(first_minutes, hot_rows.map(row => row.celsius))
    thermal.hotter_or_heavier_is_never_better(conditions, warmed, loads, loads, spare_hours, first)
  }
}

proof fn ambients_are_ordered(hours: [Hour], smaller: Offset, larger: Offset) {
  require smaller <= larger
  claim every hour in hours {
    with_offset(hour.celsius, smaller) <= with_offset(hour.celsius, larger)
  }
}
