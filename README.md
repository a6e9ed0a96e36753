# Forecast Overload Allowance

Fetches hourly forecasts and observations for a list of substations, under the weather server's
request limit, and prints how far each transformer may be loaded in each of the next 48 hours.
It can also check planned loads, and show what each transformer has to spare.

    stet build
    WEATHER_URL=http://localhost:8080 tmp/main examples/sites.csv --limit 5 > report.txt

`--limit 5` says that the server allows five requests in any `--window`, which is a minute by
default. At that rate 500 sites take about two hours. `--help` lists the other options. An option
that's given twice is refused, even with the same value.

The report lists the sites that are too hot, weren't fetched or are incomplete, then each site's
allowance for all 48 hours, and then each site's table:

    Mill Lane: 113% of 40 MVA, limited by 2027-01-08 14:00
    Hour              Ambient  Source    Load  Overload     MVA  Limit
    2027-01-07 08:00     33.5  observed  150%      +50%  60.000  maximum load
    2027-01-07 09:00     32.2  forecast  134%      +34%  53.600  hot spot
    ...
    2027-01-08 14:00     40.5  forecast  113%      +13%  45.200  hot spot  <- limiting hour

Times are UTC, and the first hour is what's left of the one that the run starts in. Each hour's load
is allowed even if the earlier hours' were used in full, so the lowest can be held throughout.

A site's oil ceiling is the lower of its oil and hot-spot limits. It's too hot if its oil starts over
that, or if it has a table and its oil would end an hour over that even with no load. It keeps its
table, or its line in another section:

    Too hot
    Mill Lane     oil starts at 118.0, over 110.0
    Harbour Road  with no load, oil passes 50.0 in hour 2027-01-07 23:00

The exit code is 0 if every site has a table, none is too hot and every plan fits, and otherwise 1.
It's 2 if the run couldn't start, and 3 if the report couldn't be written. Ctrl-C prints a report of
the sites fetched so far, once any request on its way has ended. A hang-up, as from a dropped
terminal, ends a run as a kill does, with no report.

## The list of sites
A CSV file with these columns, as in examples/sites.csv. Only the last may be left out. Temperatures
are in °C.

| Column | Meaning |
|-|-|
| `name`, `latitude`, `longitude` | The site. Names must differ. |
| `rating_mva` | The nameplate rating, which is a load of 100% |
| `oil_rise_c` | Top oil above ambient, at 100% |
| `winding_rise_c` | The winding's hot spot above top oil, at 100% |
| `loss_ratio` | Load losses at 100%, over no-load losses |
| `oil_minutes` | The oil's time constant, from 30 to 1440 |
| `oil_limit_c`, `hot_spot_limit_c` | The temperatures that must not be passed |
| `max_load_percent` | The most that it may ever carry, up to 200 |
| `start_oil_c` | Top oil when the run starts |
| `ambient_offset_c` | How much warmer the site's air is than the server's: 0 to 30, with at most one decimal. Empty means 0. |

The offset is added to each hour's temperature. The sum is the site's ambient for its table, for
`Too hot` and for its plan, and it's what `Ambient` shows. The table's heading ends with any offset
but 0:

    Mill Lane: 114% of 40 MVA, limited by 2027-03-01 18:00, offset +8.0

A list with no column named exactly `ambient_offset_c` is refused if any heading contains `ambient`
or `offset`, in small or capital letters. Other unknown columns are ignored, as all are once the right
one is there. **So a slip with neither word, such as `amb_ofset`, still drops every offset.** Look
for the offset in the table's heading. To keep a column such as `utc_offset`, add an empty
`ambient_offset_c`.

**A negative offset is a bad row,** since an ambient is never below its forecast or its observation.
List a cooler site with 0.

To check an edited list or plan with no server, run without `WEATHER_URL`. A bad file is reported
first, so if the error is about `WEATHER_URL`, the files could be read.

At a load K, where 1 is the nameplate, the oil heads for `ambient + oil_rise × (1 + R·K²) / (1 + R)`,
where R is the loss ratio. The hot spot heads for `winding_rise × K²` above the oil, with a time
constant of 10 minutes. These are the loading guides' equations with the exponents for directed oil
flow. For other cooling they overstate the settled rises above 100%, and understate them below it.
**So a figure under 100% can be a little high for a naturally cooled transformer.**

## Planned loads
A table assumes a transformer at its limit all day, and a real one runs cooler. `--plan FILE` checks
the loads that you expect, from the heat that they would leave:

    name,time,load_mva
    Mill Lane,2027-03-01T09:00:00Z,28
    Mill Lane,2027-03-01T10:30:00+01:00,29.25

A time needs its zone, and a load is from 0 to 20,000 MVA. Each of the 48 hours takes its highest
row, rounded up to a whole percent of the rating. Unless an hour has a load at its very start, the
site's last load in the hour before counts for it too, even one from before the 48 hours. If several
share that last time, the highest counts. An hour with no load of its own is still missing.

Empty loads and other times are ignored. A bad row stops the run before any request. Every name in
the file gets a verdict, above the summary:

    Plans
    North Quarry  passes hot spot in hour 2027-03-01 18:00, fits if capped at 125% (112.500 MVA)
    Harbour Road  1 hour missing: 2027-03-03 08:00
    Mil Lane      not in the list of sites
    Mill Lane     fits, least spare 5% (2.000 MVA) from 2027-03-01 15:00

- **Over.** The line has the first hour that passes a limit. The cap is the largest percent such that
  the plan fits once every higher hour is cut to it. If even 0% fails, no cap is enough.
- **Unchecked.** The name isn't in the list, the plan has missing hours, or the site has no table.
  The first two are also on standard error before any request, so you needn't wait for the fetch.
- **Fit.** An hour's spare is the most that can be added to the plan, in that hour and the next three,
  with all 48 hours still fitting. `--spare-hours N` sets another length, from 1 to 48.

**Each spare is for use alone.** Two spares can't both be taken, even in hours that don't overlap,
since the heat of one lingers into the other. To take more, put it in the plan and run again.

A checked site's table has two more columns. `Spare` is `-` where the plan is over, or where the
length would run past the 48 hours:

    Hour              Ambient  Source    Load  Overload     MVA  Plan  Spare  Limit
    2027-03-01 17:00     30.0  forecast  119%      +19%  47.600  132%     5%  hot spot

A plan takes a warming winding to heat at once. So like a table, it's safe for any winding whose time
constant is 10 minutes or less.

## The weather server
Each site takes one request, `GET $WEATHER_URL/hourly?latitude=…&longitude=…&from=TIME`. The reply
should cover the 48 hours from TIME:

    {"forecast":     [{"time": "2027-01-07T08:00:00Z", "celsius": 30.0}, …],
     "observations": [{"time": "2027-01-07T08:20:00Z", "celsius": 33.5}, …]}

Every reading needs its `celsius`, which is null if there's no temperature for that time.

The server asks for a back-off with `Retry-After`, or with status 429 or 503. The limit and any
back-off carry over to the next run, through `overload/pace.json` in `$XDG_STATE_HOME` or
`~/.local/state`. Runs that don't share that folder can't allow for each other.

Each request counts against the limit for `--window` plus `--timeout`. **That assumes that no request
arrives after its timeout,** so a server that stalls and then reads its backlog can get more at once.

Long windows mean long waits between runs. A run begins its requests only once that time has passed
since the last run ended, however few that one made. With `--window 24h`, that's a day.

No request goes out during a back-off, except for three that can't be learned or kept:
- The reply comes after `--timeout`, or the run is killed before the back-off is recorded.
- The wait is unreadable or its headers are lost, and it's longer than the one window that it gets.
- pace.json can't be saved. The run warns and obeys the back-off, but the next one may not.

## What's proved, and what's only tested
The proofs about figures and plans start from the numbers that were read, and stop before the report
is laid out. Those about temperatures are about the tool's model, which works an hour at a time:
- It covers the end of each hour. The minutes between are only tested.
- It takes the winding to start as hot as the maximum load would make it. If that puts the hot spot
  over its limit, it takes some minutes to cool, which may run into the second hour.
- It judges the first hour's load as if it were held for 60 minutes. But the later hours gain only
  from the cooling that there was time for.
- It judges a load cautiously: oil that is cooling counts at the temperature it began the hour with.
  And part of an hour gets just its even share of that hour's cooling.

Proved, about the figures:
- An hour's ambient is its hottest reading plus the site's offset, to within 1e-11 of a degree. It's
  never below a forecast or an observation for that hour.
- A site that was fetched is incomplete exactly when one of its 48 hours has no reading. It then
  gets no figures, and the hours that are listed are just the missing ones.
- Every site has an entry. Any figures in it come from its own ratings, and from the reply to a
  request for that site.
- From the same starting oil temperature and time, hotter hours never give a larger load in any hour,
  and nor does a larger offset.
- With the same replies, a site's offset changes no other site's figures, warning or verdict.
- A transformer that keeps to its table stays within its oil and hot-spot limits, from the first hour
  that allows a load to the last of the 48. Before that hour it may be too hot even with no load.
- A site is too hot exactly when its oil starts over the ceiling, or it has a table and its oil would
  end an hour over the ceiling with no load. The hour named is the first such.
- If a site isn't too hot and keeps to its table, its oil is never over the ceiling.
- Say that the oil starts at or under its limit, and no hour's air alone would take it over. Then
  whatever minute the run starts in, a row only names `top oil` if one percent more would settle over
  that limit. Settling exactly at it isn't over.
- If with no load the oil would begin a later hour at or under the ceiling, that hour allows at least
  as much as if the run started then with oil at the ceiling, however hot the oil has been.
- The first hour, and the minutes left of it, come from the run's first reading of the clock.
- A row is at the maximum load, or else one percent more would pass the limit that it names, in that
  hour or in a later one with no load. That's from the heat that the table assumes the earlier hours
  left. That oil is never over the ceiling unless it would be with no load. How close it is to what
  the earlier loads could really leave is only tested.
- The limiting hour is the first with the lowest load, and MVA is rounded down to the thousandth.
- The rises that a load heads for are those of the equations above, to a millionth of a degree.

Proved, about plans:
- A site's plan comes from all the rows with its name and no others, and every name in the file is
  either a site's or listed as unknown. Which names count as the same is only tested.
- An hour's planned load is its highest row, or the load that lasts into it if that's higher, rounded
  up to a whole percent. So it's never below a load that's on in any part of the hour, apart from one
  given for over an hour before the 48 begin.
- A plan is incomplete exactly when one of its 48 hours has no load of its own, and the hours listed
  are just the missing ones.
- A plan is judged exactly when it's complete and its site has a table, and then by that site's
  ratings, starting oil and ambients.
- A plan that fits is safe, even with any one spare added, and so is a plan cut to its cap. Those
  loads, or any lighter ones, keep to the maximum load and to the oil and hot-spot limits, however
  quickly the winding heats.
- A plan is over exactly when some hour passes a limit, with a winding that heats at once. The hour
  and limit named are the first.
- If the oil starts at or under its limit, then whatever minute the run starts in, a plan only passes
  `top oil` in an hour whose load would settle over that limit.
- A cap or a spare is the largest that fits, and there's no cap only if 0% fails.
- From the same starting oil temperature and time, hotter hours, a larger offset or a heavier plan
  never give a larger spare or cap, or make a plan that was over fit.

Proved, about requests:
- Only one function reaches the network, and it waits for a turn from the rate limiter before its
  one call. That the HTTP client makes just one request of that call is only tested.
- A reply's back-off is the longest wait that was read from it. If none was, it's one window after a
  429 or 503. That an unreadable wait or lost headers also get a window is only tested.
- After each reply, the limiter is paused for that back-off before the next request. The back-off is
  also handed to the record for the next run, before the next request or the report.
- Before the first request, the limiter is paused for the waits worked out from the last run's record.
  A back-off that's handed to the record extends it, and never shortens it.

The record is what pace.json holds. These proofs stop at the calls to the limiter and at the record in
memory, and say nothing of when a request arrives.

Only tested:
- That the server's limit and back-offs are really kept: against a scripted server, across runs that
  are interrupted, are killed or overlap, and with 600 sites on a real socket. That includes reading
  the waits from a reply's headers, and saving the record. If that save fails, the run warns and
  goes on.
- That every site is asked for, and asked for again after a failure.
- That each of a site's columns, its offset included, reaches its place in the model, that the
  options reach the limiter, and that the first hour and its minutes are worked out correctly.
- That the model steps through an hour by the time constants above, and stays within the limits
  and the ceiling between the ends of hours. It's compared with a minute-by-minute version, on random
  transformers that start at any minute.
- That allowances aren't far lower than they need be, by the same comparison, from the top of an
  hour. Of 300 realistic transformers that followed their tables, none could have carried over 4% more
  of its rating in any hour, if its winding heats at once. A slower winding has more to spare while
  its oil cools.
- That plans, spares and caps stay within the limits between the ends of hours, and are no lower than
  they need be if the winding heats at once, against the minute-by-minute version.
- That a reading plus an offset has no stray digits, and that an offset changes no request.
- That a planned load is read exactly, that `--spare-hours` reaches the model, and which spare is
  given as the least.
- That a slip in the offset's heading is refused, and so is an option that's given twice.
- Reading the CSV files and the server's JSON, the place and time in each request, the report's
  text and the exit code, including runs in which every site has different weather and ratings.

Checked at run time: the range of each number as it's read, and that each reading has a `celsius`.
