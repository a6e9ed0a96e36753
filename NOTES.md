# Notes

## Open questions
- **What is an hour's allowable load?** SPEC.md doesn't say what the transformer carried before
  that hour. We assume the worst: that it ran at its allowance in every earlier hour. So the whole
  table can be followed as a schedule, and its lowest hour is the 48-hour allowance. That can be a
  few percent under what a transformer could carry if it never went higher in the cool hours.
- **What is the weather server's API?** SPEC.md names none, so README.md defines one, with one
  request for each site. The server's stated limit is given on the command line.
- **When is an hour missing?** We say when it has neither a forecast nor an observation, since
  future hours can't have an observation, and a server may drop the forecast for a past one.

## Rules that must always hold
1. The ambient temperature used for an hour is never below its forecast or its observation.
2. At the same starting temperatures, a hotter ambient never gives a larger allowable load.
3. A transformer that stays within its table never passes its oil or hot-spot limit.
4. The weather server never receives more requests in any window than its stated limit.
5. No request goes out during a back-off that the server asked for.
6. A site with missing hours is reported as incomplete, and never filled with defaults.
7. Every site is in the report, either with a table or with the reason that it has none.
