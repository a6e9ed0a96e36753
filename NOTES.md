# Notes

## Open questions
None.

## Rules that must always hold
1. The ambient temperature used for an hour is never below its forecast or its observation.
2. At the same starting temperatures, a hotter ambient never gives a larger allowable load.
3. A transformer that stays within its table never passes its oil or hot-spot limit.
4. The weather server never receives more requests in any window than its stated limit. That assumes
   that no request arrives after its timeout.
5. No request goes out during a back-off that the server asked for. This has three limits, which are
   the back-offs that can't be learned or kept:
   - The reply comes after `--timeout`, or the run is killed before it's recorded.
   - The wait is unreadable or its headers are lost, and it's longer than the one window that it gets.
   - pace.json can't be saved. The run warns and obeys the back-off, but the next one may not.
6. A site with missing hours is reported as incomplete, and never filled with defaults.
7. Every site is in the report, either with a table or with the reason that it has none.
8. A site that has a table and isn't listed as too hot never has its oil over its ceiling while it
   keeps to that table, from the start of the run. The ceiling is the lower of its two limits.
9. A transformer never passes a limit while it stays within a plan that fits, with any one spare
   added, or within a plan cut to its cap. That holds however quickly the winding heats. As with a
   table, a hot spot that starts over its limit takes some minutes to cool.
10. A hotter ambient or a heavier plan never gives a larger spare or cap, or makes a plan that was
    over fit.
11. Every name in a plan file gets one verdict, and a plan with missing hours is never filled in.
12. A larger offset never gives a larger load, spare or cap.
13. A site's offset changes no other site's figures.
14. A load that a plan carries into part of an hour counts for that hour.
15. Oil that starts at or under its limit is never counted as over it because of the minute in which
    the run starts.

## Other rules
- A site is too hot if its oil starts over the ceiling, whether or not it has a table. One with a
  table is also too hot if, with no load from the start, its oil would end an hour over the ceiling.
  If both hold, the first is given. Oil exactly at the ceiling isn't over it, and the heat that the
  winding is assumed to start with is no reason.
- Sites that are too hot are listed before every other section, and make the exit code 1. That
  changes no site's figures, and takes no site out of another section.
- An hour's allowance assumes that the earlier hours were used in full: that each ended as hot as its
  limits allow. So the whole table can be followed, and its lowest hour is the 48-hour allowance. The
  oil is only taken to be over the ceiling if it would be with no load from the start.
- The model is for directed oil flow, so a figure under 100% can be a little high for a naturally
  cooled transformer.
- The weather server's API is the one in README.md.
- The 48 hours begin with the hour that the run starts in, even if the fetch ends hours later.
- An hour is missing only if it has neither a forecast nor an observation.
- A reading counts for the hour that its time falls in, and one with a null temperature is ignored.
- A reading with no `celsius` field, or a temperature outside -90 to 70 °C, makes the whole reply
  unreadable, so that site is not fetched. That's before any offset, and a sum over 70 is used as it is.
- An hour's ambient is its hottest reading plus the site's offset, for the table, the warning and the
  plan alike. Where the offset isn't 0, the sum is rounded to 12 decimals, both to use and to show.
- An offset is judged by its value, so `+8`, `8.00` and `8` with spaces around it are all 8.
- Oil exactly at a limit isn't over it, in a table or a plan, whether it starts there or settles there.
- Loads are whole percentages, and they and their MVA are rounded down.
- A load of 0% means that no load is within the limits in that hour, as when the oil starts too hot.
- An hour's load leaves room for any later hour in which the oil would warm to a limit with no load.
  So a cool hour before such a one can allow little or nothing, and can be the limiting hour.
- The winding is taken to start no hotter than `max_load_percent` would make it. If that and the
  starting oil put the hot spot over its limit, it takes some minutes to cool, which may run into
  the second hour.
- Oil that is cooling gets only the whole minutes that were left of the first hour when the run
  started, and oil that is warming gets the whole hour. That goes for the table and for the warning,
  so a run late in an hour can allow less in the next few. Those minutes give their even share of a
  whole hour's cooling, which is less than they really would. So oil that gets under the ceiling
  shortly before the second hour can still have 0% in it.
- One bad row in the list of sites, or an empty list, stops the run before any request.
- A bad list is reported first, then a bad plan, and then a missing or bad `WEATHER_URL`. A plan's
  unknown names and missing hours are on standard error before that last check too.
- Two names are the same if they differ only in spaces at their ends, invisible marks, or the form
  of a character, such as a no-break space. Case counts.
- `--plan` changes no other figure, section or request.
- A plan's row counts for the hour that its time falls in, and for the next if it's still on when that
  begins. The highest that counts is rounded up, exactly, to a whole percent of the rating. Names
  match by the rule above.
- A row is ignored if its load is empty, or its time is after the 48 hours or over an hour before
  them. So an empty load doesn't end the one before it. But such a row can still be a bad row, and its
  name still gets a verdict. A bad row, or a file with no rows, stops the run before any request.
- A planned load may have spaces around it, or an exponent, as in `1E-05`. One of just spaces is bad.
- A plan is judged as a table is, with the same starting heat and first hour, but from the heat that
  its own loads leave. The hour that's named is the one in which a limit is passed, and not an earlier
  one that left too little room for it.
- In a plan, a winding that warms does so at once, and one that cools has a 10-minute time constant.
- A verdict has the name as the list spells it, or an unknown one as the file first does.
- A spare or a cap allows for the 48 hours, and for nothing after them.
- `Retry-After` counts at any status, and even if the body breaks off. If a reply has several
  readable values, on their own lines or joined by commas, the longest counts.
- With no readable value, these are a back-off of one window: a 429 or 503, a reply that has a
  `Retry-After`, and one whose headers are lost. They're lost if they're cut off, ambiguous or too
  many, or if a redirect's body breaks off. Headers that stall until the timeout count as no reply.
- A back-off over `--max-back-off` ends the fetch, and the remaining sites are listed as not fetched.
- A site is asked for again, after all the others, if it got no whole reply or a 408, 429 or 5xx.
  Any other status, or a whole reply that can't be read, is final. Redirects aren't followed.
- Ctrl-C and SIGTERM wait up to `--timeout` for a request that's on its way, since its reply may ask
  for a back-off. A second one doesn't hurry it.
- A second run is refused while one is going on, and so is a run whose pace.json is damaged. One
  record serves every `WEATHER_URL`, and a back-off in it lasts however long it is, until the file
  is removed.
