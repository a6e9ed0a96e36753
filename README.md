# Forecast Overload Allowance

This command is for grid planners, who have to decide how hard they can push substation transformers
through the next two days of heat. It reads a list of substations, fetches each one's forecasts and
observations under the weather server's request limit, and prints how far its transformer may be
loaded in each of the next 48 hours. It can also check planned loads, and show what each has to spare.

## Try it
This example needs Stet and Python 3, but no weather server. It writes a plan for two of the three
sites in examples/sites.csv, and then runs the tool against a stand-in server with made-up weather.

    stet build
    python3 examples/make_plan.py > tmp/plan.csv
    python3 examples/with_weather.py tmp/main examples/sites.csv --limit 5 --plan tmp/plan.csv

It prints this, with your own dates and hours. `...` stands for further rows and tables. The exit code
is 1, because one plan is over.

    Allowable load for the 48 hours from 2027-01-07 18:00 UTC
    3 rated, 0 incomplete, 0 not fetched
    Plans: 1 over, 0 unchecked, 1 fit

    Plans
    Harbour Road  passes hot spot in hour 2027-01-08 02:00, fits if capped at 106% (26.500 MVA)
    Mill Lane     fits, least spare 4% (1.600 MVA) from 2027-01-09 01:00

    Allowance for all hours
    Site          Limiting hour     Load  Overload      MVA  Limit
    Mill Lane     2027-01-09 00:00  114%      +14%   45.600  hot spot
    Harbour Road  2027-01-09 00:00  102%       +2%   25.500  hot spot
    North Quarry  2027-01-08 23:00  115%      +15%  103.500  hot spot

    Mill Lane: 114% of 40 MVA, limited by 2027-01-09 00:00
    Hour              Ambient  Source    Load  Overload     MVA  Plan  Spare  Limit
    2027-01-07 18:00     29.5  observed  150%      +50%  60.000   80%    47%  maximum load
    2027-01-07 19:00     29.9  forecast  135%      +35%  54.000   80%    45%  hot spot
    2027-01-07 20:00     31.8  forecast  127%      +27%  50.800   80%    45%  hot spot
    ...
    2027-01-09 00:00     38.8  forecast  114%      +14%  45.600   80%     7%  hot spot      <- limiting hour
    ...

For a real run, give your server's address and your own list. The plan is optional.

    WEATHER_URL=http://localhost:8080 tmp/main sites.csv --limit 5 > report.txt

`--limit 5` says that the server allows five requests in any `--window`, which is a minute by
default. At that rate 500 sites take about two hours. `--help` lists the other options. An option
that's given twice is refused, even with the same value.

## Reading the report
The report first lists the sites that are too hot, weren't fetched or are incomplete, and the verdict
on each plan. Then it gives each site's allowance for all 48 hours, and then each site's table.

Times are UTC. The first hour is what's left of the one that the run starts in, even if the fetch ends
hours later. An hour's ambient is its hottest forecast or observation. If any hour has neither, the
site is incomplete, and gets no table.

`Load` is a percentage of the rating, and `Limit` is what keeps it from being higher. `MVA` is
rounded down to the thousandth, and the limiting hour is the first with the lowest load. Each hour's
load is allowed even if the earlier hours' were used in full, so the lowest can be held throughout.

A site's oil ceiling is the lower of its oil and hot-spot limits. It's too hot if its oil starts over
that, or if it has a table and its oil would end an hour over that even with no load. It keeps its
table, or its line in another section:

    Too hot
    Mill Lane     oil starts at 118.0, over 110.0
    Harbour Road  with no load, oil passes 50.0 in hour 2027-01-07 23:00

**Oil that cools to its ceiling just before the second hour can still have 0% in that hour.** Part of
an hour is given only its even share of that hour's cooling, which is less than it really gets.

The exit code is 0 if every site has a table, none is too hot and every plan fits, and otherwise 1.
It's 2 if the run couldn't start, and 3 if the report couldn't be written. Ctrl-C prints a report of
the sites fetched so far, once any request on its way has ended. A hang-up, as from a dropped
terminal, ends a run as a kill does, with no report.

## The list of sites
The list is a CSV file with these columns, as in examples/sites.csv. Only the last may be left out.
Temperatures are in °C.

| Column | Meaning |
|-|-|
| `name`, `latitude`, `longitude` | The site. Names must differ. |
| `rating_mva` | The nameplate rating, which is a load of 100% |
| `oil_rise_c` | Top oil above ambient, at 100% |
| `winding_rise_c` | The winding's hot spot above top oil, at 100% |
| `loss_ratio` | Load losses at 100%, over no-load losses |
| `oil_minutes` | The oil's time constant, from 30 to 1440 |
| `oil_limit_c`, `hot_spot_limit_c` | The temperatures that must not be passed |
| `max_load_percent` | The most that it may ever carry, up to 200 |
| `start_oil_c` | Top oil when the run starts |
| `ambient_offset_c` | How much warmer the site's air is than the server's: 0 to 30, with at most one decimal. Empty means 0. |

The offset is added to each hour's temperature. The sum is the site's ambient for its table, for
`Too hot` and for its plan, and it's what `Ambient` shows. The table's heading ends with any offset
but 0:

    Mill Lane: 114% of 40 MVA, limited by 2027-03-01 18:00, offset +8.0

A list with no column named exactly `ambient_offset_c` is refused if any heading contains `ambient`
or `offset`, in small or capital letters. Other unknown columns are ignored, as all are once the right
one is there. **So a slip with neither word, such as `amb_ofset`, still drops every offset.** Look
for the offset in the table's heading. To keep a column such as `utc_offset`, add an empty
`ambient_offset_c`.

**A negative offset is a bad row,** since an ambient is never below its forecast or its observation.
List a cooler site with 0.

To check an edited list or plan with no server, run without `WEATHER_URL`. A bad file is reported
first, so if the error is about `WEATHER_URL`, the files could be read.

## The thermal model
At a load K, where 1 is the nameplate, the oil heads for `ambient + oil_rise × (1 + R·K²) / (1 + R)`,
where R is the loss ratio. The hot spot heads for `winding_rise × K²` above the oil, with a time
constant of 10 minutes. These are the loading guides' equations with the exponents for directed oil
flow. For other cooling they overstate the settled rises above 100%, and understate them below it.
**So a figure under 100% can be a little high for a naturally cooled transformer.**

The model works an hour at a time, and is cautious where it has to guess:
- It takes the winding to start as hot as the maximum load would make it. If that puts the hot spot
  over its limit, it takes some minutes to cool, which may run into the second hour.
- It judges the first hour's load as if it were held for 60 minutes. But the later hours gain only
  from the cooling that there was time for.
- When it judges a load, oil that is cooling counts at the temperature it began the hour with.

## Planned loads
A table assumes a transformer at its limit all day, and a real one runs cooler. `--plan FILE` checks
the loads that you expect, from the heat that they would leave. The file has these columns:

    name,time,load_mva
    Mill Lane,2027-03-01T09:00:00Z,28
    Mill Lane,2027-03-01T10:30:00+01:00,29.25

A time needs its zone, and a load is from 0 to 20,000 MVA. Each of the 48 hours takes its highest
row, rounded up to a whole percent of the rating. Unless an hour has a load at its very start, the
site's last load in the hour before counts for it too, even one from before the 48 hours. If several
share that last time, the highest counts. An hour with no load of its own is still missing.

Empty loads and other times are ignored. A bad row stops the run before any request. Every name in
the file gets a verdict, above the summary:

    Plans
    North Quarry  passes hot spot in hour 2027-03-01 18:00, fits if capped at 125% (112.500 MVA)
    Harbour Road  1 hour missing: 2027-03-03 08:00
    Mil Lane      not in the list of sites
    Mill Lane     fits, least spare 5% (2.000 MVA) from 2027-03-01 15:00

- **Over.** The line has the first hour that passes a limit. The cap is the largest percent such that
  the plan fits once every higher hour is cut to it. If even 0% fails, no cap is enough.
- **Unchecked.** The name isn't in the list, the plan has missing hours, or the site has no table.
  The first two are also on standard error before any request, so you needn't wait for the fetch.
- **Fit.** An hour's spare is the most that can be added to the plan, in that hour and the next three,
  with all 48 hours still fitting. `--spare-hours N` sets another length, from 1 to 48.

**Each spare is for use alone.** Two spares can't both be taken, even in hours that don't overlap,
since the heat of one lingers into the other. To take more, put it in the plan and run again.

A checked site's table has the two columns `Plan` and `Spare`. `Spare` is `-` where the plan is over,
or where the length would run past the 48 hours.

A plan takes a warming winding to heat at once. So like a table, it's safe for any winding whose time
constant is 10 minutes or less.

## The weather server
Each site takes one request, `GET $WEATHER_URL/hourly?latitude=…&longitude=…&from=TIME`. The reply
should cover the 48 hours from TIME:

    {"forecast":     [{"time": "2027-01-07T08:00:00Z", "celsius": 30.0}, …],
     "observations": [{"time": "2027-01-07T08:20:00Z", "celsius": 33.5}, …]}

Every reading needs its `celsius`, which is null if there's no temperature for that time.

The server asks for a back-off with `Retry-After`, or with status 429 or 503. The limit and any
back-off carry over to the next run, through `overload/pace.json` in `$XDG_STATE_HOME` or
`~/.local/state`. Runs that don't share that folder can't allow for each other.

Each request counts against the limit for `--window` plus `--timeout`. **That assumes that no request
arrives after its timeout,** so a server that stalls and then reads its backlog can get more at once.

A run makes its first request only once `--window` plus `--timeout` has passed since the last run
ended, however few requests that one made. After a run that was killed, it waits for all of that time.
**The wait uses the new run's `--window` and `--timeout`, and not the last run's.** So with
`--window 24h` it's a day, and a run with a shorter window than the last one's waits only for its own.

No request goes out during a back-off, except for three that can't be learned or kept:
- The reply comes after `--timeout`, or the run is killed before the back-off is recorded.
- The wait is unreadable or its headers are lost, and it's longer than the one window that it gets.
- pace.json can't be saved. The run warns and obeys the back-off, but the next one may not.

## What you can rely on
"Proved" means that the compiler has checked a rule for every input. The proofs about figures and
plans start from the numbers that were read, and stop before the report is laid out. Those about
temperatures are about the model above, at the end of each hour. The rises that a load heads for are
proved to be those of the equations, to a millionth of a degree.

**A table is safe to follow.** It's proved that a transformer that keeps to its table stays within
its oil and hot-spot limits, from the first hour that allows a load. Before that hour it may be too
hot even with no load. The sites under `Too hot` are exactly those described above, and for any
other site that keeps to its table, the oil is never over the ceiling. That a table also suits a
winding quicker than 10 minutes is only tested.

**A plan that fits is safe to follow,** with any one spare added, and so is a plan cut to its cap.
That's proved for those loads and any lighter ones, however quickly the winding heats. So is that a
verdict of over names the first limit that's passed, and that each cap or spare is the largest that
fits. An hour is never judged lighter than a load that's on in it, apart from one given for over an
hour before the 48 begin.

**Hotter weather never allows more.** It's proved that an ambient is the hour's hottest reading plus
the site's offset, to within 1e-11 of a degree, and never below a reading. From the same starting
oil and time, hotter hours, a larger offset or a heavier plan never give a larger load, spare or
cap, or make a plan that was over fit.

**Nothing is filled in, lost or mixed up.** It's proved that a fetched site or a plan is incomplete
exactly when it lacks an hour, and then gets no figures. Every site has an entry, made from its own
ratings, reply and plan rows alone, and every name in a plan is a site's or is listed as unknown.
Which names count as the same is only tested.

**A row is held back only by the limit that it names.** It's proved that a row is at the maximum
load, or one percent more would pass that limit, then or in a later hour with no load. That's from
the heat that the table assumes the earlier hours left, whose oil is never over the ceiling unless
it would be with no load. So however hot it has been, oil that would have cooled to the ceiling by a
later hour gets at least what a run that started there would. And if the oil starts at or under its
limit and the air alone can't take it over, `top oil` only holds back a load that would settle over
that limit.

How close the assumed heat is to the real heat is only tested. Of 300 realistic transformers that
followed their tables from the top of an hour, none could have carried over 4% more of its rating in
any hour, if its winding heats at once. A slower one has more to spare while its oil cools.

**That the server's limit and back-offs are really kept is only tested,** against a scripted server,
across runs that are interrupted, are killed or overlap, and with 600 sites on a real socket. The
proofs stop at the calls to the rate limiter and at the record for the next run in memory, and say
nothing of when a request arrives. They show that each call to the HTTP client waits for a turn, and
that the limiter is first paused for the last run's waits and for every back-off, which is also
handed to the record. Reading the waits from a reply, the window for one that's unreadable or lost,
saving the record, and that one call makes just one request, are only tested.

These are also only tested:
- The model follows the time constants above, and tables, plans, spares and caps stay within the limits
  between the ends of hours. They're compared with a minute-by-minute version, on random transformers
  that start at any minute. From the top of an hour, and with a winding that heats at once, it also
  finds no larger spare or cap.
- The files, the options and the server's JSON are read correctly, and each value reaches its place.
  That includes exact planned loads, offsets that leave no stray digits, and the first hour's minutes.
- A slip in the offset's heading is refused, and so is an option that's given twice.
- Every site is asked for by its own place and time, whatever its offset, and again after a failure.
- The report's text and the exit code are right, including which spare is given as the least.

The range of each number is checked as it's read, and so is that each reading has a `celsius`.

## Working on it
`stet prove` checks the proofs, and `stet test --scripts` runs the tests, including the example above.
NOTES.md has the rules that must always hold, and the finer ones that this page leaves out.

| In src/ | What's there |
|-|-|
| main.stet, run_start.stet | The command, and the hour that it starts in |
| sites.stet, plans.stet | Reading the two files |
| weather.stet, turns.stet, ambient.stet | Fetching under the limit, and choosing each hour's ambient |
| thermal.stet, thermal_plans.stet | The model, for tables and for plans |
| report.stet, report_text.stet | Each site's outcome, and its layout |
| The files that end in _rules.stet | The exact words of the larger proved rules. The rest are claims beside their code. |
| lemmas/ | The steps of those proofs, which needn't be read to trust them |
| scenes/ | Tests that run the whole command on a simulated machine |
