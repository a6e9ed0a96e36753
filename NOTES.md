# Notes

## Rules that must always hold
1. The ambient temperature used for an hour is never below its forecast or its observation.
2. From the same starting temperatures, a hotter ambient, a larger offset or a heavier plan never
   gives a larger load, spare or cap, or makes a plan that was over fit.
3. A transformer never passes its oil or hot-spot limit while it stays within its table, within a plan
   that fits (with any one spare added), or within a plan cut to its cap. That holds however quickly
   the winding heats, though a hot spot that starts over its limit takes some minutes to cool. A table
   can only promise this from its first hour that allows a load. But if its site isn't listed as too
   hot, the oil is at or under its ceiling from the start of the run.
4. Oil exactly at a limit or at its ceiling isn't over it, in a table, a warning or a plan, whether it
   starts there or settles there, and whatever minute the run starts in.
5. The weather server never receives more requests in any window than its stated limit. That assumes
   that no request arrives after its timeout.
6. No request goes out during a back-off that the server asked for, apart from the three kinds that
   can't be learned or kept, which README.md lists.
7. Every site is in the report, either with a table or with the reason that it has none, and every
   name in a plan file gets one verdict.
8. A site or a plan with missing hours is reported as incomplete, and never filled with defaults.
9. A site's offset changes no other site's figures.
10. A load that a plan carries into part of an hour counts for that hour.

## Other rules
These are the ones that neither SPEC.md nor README.md gives.

### Tables and warnings
- Loads are whole percentages, rounded down. 0% means that no load is within the limits in that hour.
- An earlier hour that was used in full is taken to have ended as hot as its limits allow.
- An hour's load leaves room for any later hour in which the oil would warm to a limit with no load.
  So a cool hour before such a one can allow little or nothing, and can be the limiting hour.
- In the first hour, oil that is cooling gets only the whole minutes that were left, and oil that is
  warming gets all 60. That goes for the table, the warning and the plan.
- If a site is too hot for both reasons, its line gives the starting oil. The heat that the winding is
  assumed to start with is no reason.

### Plans
- A plan is judged from the same starting heat as its table. The hour that's named is the one in which
  a limit is passed, and not an earlier one that left too little room for it.
- A spare or a cap allows for the 48 hours, and for nothing after them.
- An empty load doesn't end the one before it. A row that's ignored can still be a bad row, and its
  name still gets a verdict.
- A verdict has the name as the list spells it, or an unknown one as the file first does.

### Reading the files
- One bad row in the list, or a list or a plan with no rows, stops the run before any request.
- A bad list is reported ahead of a bad plan. A plan's unknown names and missing hours are on standard
  error even if `WEATHER_URL` is then refused.
- Two names are the same, in the list or in a plan, if they differ only in spaces at their ends,
  invisible marks, or the form of a character, such as a no-break space. Case counts.
- An offset is judged by its value, so `+8`, `8.00` and `8` with spaces around it are all 8.
- A planned load may have spaces around it, or an exponent, as in `1E-05`. One of just spaces is bad.

### Readings
- A reading counts for the hour that its time falls in.
- A reading with no `celsius` field, or a temperature outside -90 to 70 °C, makes the whole reply
  unreadable, so that site is not fetched. That's before any offset, and a sum over 70 is used as it is.
- Where the offset isn't 0, its sum with a reading is rounded to 12 decimals, both to use and to show.

### Requests
- `Retry-After` counts at any status, and even if the body breaks off. If a reply has several
  readable values, on their own lines or joined by commas, the longest counts.
- With no readable value, these are a back-off of one window: a 429 or 503, a reply that has a
  `Retry-After`, and one whose headers are lost. They're lost if they're cut off, ambiguous or too
  many, or if a redirect's body breaks off. Headers that stall until the timeout count as no reply.
- A back-off over `--max-back-off` ends the fetch, and the remaining sites are listed as not fetched.
- A site is asked for again, after all the others, if it got no whole reply or a 408, 429 or 5xx.
  Any other status, or a whole reply that can't be read, is final. Redirects aren't followed.
- Ctrl-C and SIGTERM wait up to `--timeout` for a request that's on its way, since its reply may ask
  for a back-off. A second one doesn't hurry it.
- A second run is refused while one is going on, and so is a run whose pace.json is damaged. One
  record serves every `WEATHER_URL`, and a back-off in it lasts however long it is, until the file
  is removed.
