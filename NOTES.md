# Notes

## Open questions
- **What is an hour's allowable load?** SPEC.md doesn't say what the transformer carried before
  that hour. We assume the worst: that every earlier hour ended as hot as its limits allow, which is
  a little hotter than its allowance leaves it. So the whole table can be followed as a schedule,
  and its lowest hour is the 48-hour allowance. That is usually a few percent under what a
  transformer could carry if it never went higher in the cool hours, and now and then over ten.
- **What is the weather server's API?** SPEC.md names none, so README.md defines one, with one
  request for each site. The server's stated limit is given on the command line.
- **When is an hour missing?** We say when it has neither a forecast nor an observation, since
  future hours can't have an observation, and a server may drop the forecast for a past one. So an
  hour with no forecast is rated on one observation, even if it's from that hour's first minute.
  Requiring a forecast for every hour that isn't over would be stricter.
- **What if no table can keep rule 3?** The oil may start over its limit, or the air may be so hot
  that it passes a limit without ever carrying a load. Such a site still gets a table, which allows
  0% from the first hour until the heat has passed, and the report gives no other warning. It could
  instead be listed at the top, with exit code 1.
- **Which cooling do the transformers have?** We use the exponents for directed oil flow. With
  natural cooling, a load under 100% runs hotter than the model says, so such a row can allow a
  little too much. A column for the kind of cooling would mend that.
- **When should the 48 hours begin?** They begin with the hour that the run starts in, so after a
  two-hour fetch the first rows are already past. They could begin at a time that the planner gives.
- **What about a back-off that we can't learn or keep?** Rule 5 is broken in three cases:
  - The reply comes after `--timeout`, or the run is killed before it's recorded. We could back off
    after every timeout, which would slow a run on a poor network.
  - The wait is unreadable or its headers are lost, and it's longer than the one window that we
    give it. We could end the fetch instead.
  - pace.json can't be saved. The run warns and obeys the back-off, but the next one may not. We
    could keep the run alive until the back-off ends, so that it holds the next one off.

## Rules that must always hold
1. The ambient temperature used for an hour is never below its forecast or its observation.
2. At the same starting temperatures, a hotter ambient never gives a larger allowable load.
3. A transformer that stays within its table never passes its oil or hot-spot limit.
4. The weather server never receives more requests in any window than its stated limit.
5. No request goes out during a back-off that the server asked for.
6. A site with missing hours is reported as incomplete, and never filled with defaults.
7. Every site is in the report, either with a table or with the reason that it has none.

## Other rules
- A reading counts for the hour that its time falls in, and one with a null temperature is ignored.
- A reading with no `celsius` field, or a temperature outside -90 to 70 °C, makes the whole reply
  unreadable, so that site is not fetched.
- Loads are whole percentages, and they and their MVA are rounded down.
- A load of 0% means that no load is within the limits in that hour, as when the oil starts too hot.
- An hour's load leaves room for any later hour in which the oil would warm to a limit with no load.
  So a cool hour before such a one can allow little or nothing, and can be the limiting hour.
- The winding is taken to start no hotter than `max_load_percent` would make it. If that and the
  starting oil put the hot spot over its limit, it takes some minutes to cool, which may run into
  the second hour.
- Oil that is cooling gets only the whole minutes that are left of the first hour to do it in, so a
  run late in an hour can allow less in the next few.
- One bad row in the list of sites, or an empty list, stops the run before any request.
- Two names are the same if they differ only in spaces at their ends, invisible marks, or the form
  of a character, such as a no-break space. Case counts.
- Each request counts against the limit for `--window` plus `--timeout`, since it may arrive late.
  We assume that none arrives after its timeout, and can't obey a back-off that's sent after it.
- `Retry-After` counts at any status, and even if the body breaks off. If a reply has several
  readable values, on their own lines or joined by commas, the longest counts.
- With no readable value, these are a back-off of one window: a 429 or 503, a reply that has a
  `Retry-After`, and one whose headers are lost. They're lost if they're cut off, ambiguous or too
  many, or if a redirect's body breaks off. Headers that stall until the timeout count as no reply.
- A back-off over `--max-back-off` ends the fetch, and the remaining sites are listed as not fetched.
- A site is asked for again, after all the others, if it got no whole reply or a 408, 429 or 5xx.
  Any other status, or a whole reply that can't be read, is final. Redirects aren't followed.
- Ctrl-C and SIGTERM wait up to `--timeout` for a request that's on its way, since its reply may ask
  for a back-off. A second one doesn't hurry it.
- A second run is refused while one is going on, and so is a run whose pace.json is damaged. One
  record serves every `WEATHER_URL`, and a back-off in it lasts however long it is, until the file
  is removed.
