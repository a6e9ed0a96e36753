# Reviews

Bugs 1 to 4 below are fixed, and the owner has settled questions 1 to 6. README.md has the rules.

## 2027-01-07, at 9605cd4
Two bugs, both of which allow too little. Nothing that was tried allowed too much.

I ran the built tool against a scripted server, and `main` on a simulated clock at every minute of an
hour. I tried:
- 700 drawn sites with offsets and plans, whose tables, caps and spares I followed minute by minute
  with a quick and a slow winding. None passed a limit, apart from the sites listed as too hot.
- Odd offsets, loads, names, times, headings and JSON, and files that were cut short, doubled, piped
  or reached through a link.
- About 45 kinds of back-off and broken reply, signals and kills, two runs at once, and a damaged
  pace.json. Only the gaps that README.md names let a request out early.
- 10,000 sites with plans (14 s), and a year of plans for 600 sites (5 s, 780 MB).

Below, a site has the ratings of Mill Lane in examples/sites.csv, apart from those that are given.

### Bug 1: oil that starts exactly at its limit gets 0%, if the run starts in certain minutes
- **Input.** `oil_limit_c` and `start_oil_c` are both 100, and every forecast is 30.0. The run starts
  at 43 minutes and 30 seconds past any hour.
- **Right answer.** 115% for the 48 hours, as a run a minute earlier or later gives, and as oil at
  99.9 gets in the same minute. NOTES.md says that oil exactly at the ceiling isn't over it, and that
  0% means that no load is within the limits.
- **What it did.** The first hour has 115%, and the second has `0%`, `top oil` and
  `<- limiting hour`. So the site's heading is `0% of 40 MVA`. There's no warning, and the exit code
  is 0.
- **Also seen** with both at 95 at 51:30 past, and with both at 91.7 at 08:25 past. In that last run,
  a steady plan of 100% fitted with 7% to spare in the very hour whose `Load` was 0%.

### Bug 2: the cool hour after a short hot spell gets 0%
- **Input.** `oil_limit_c` is 50 and `start_oil_c` is 30. The forecast is 20.0 for ten hours, 45.0
  for three, and then 20.0 to the end. I ran it at 16:08.
- **Right answer.** 65% in the first hour after the spell, as in the hours after it. The site isn't
  too hot, so by rule 8 its oil starts that hour at 50 or under. NOTES.md says that earlier hours are
  taken to end as hot as the limits allow, and lets a cool hour have 0% only before a hot one.
- **What it did.** That hour has `0%` and `top oil`. Yet the table's own loads, with 65% (26 MVA) put
  in that hour, are a plan that the tool says fits. The 0% rows before and during the spell are as
  documented, so the 48-hour allowance is 0% either way.

### For the owner to decide
1. **Should a heading that's nearly `ambient_offset_c` be refused?** With a space before or after it,
   or as `Ambient_Offset_C` or `ambient_offset`, the column is ignored, as README.md warns. A site with
   an offset of 8 then gets 119% in place of 114%, with exit code 0 and nothing on standard error.
   That's the overload that the offset was added to prevent. The check with no server passes too. It's
   easy to do: add `, ambient_offset_c` to the heading and `, 8` to a row, which is a valid cell.
2. **Should a hang-up be treated like Ctrl-C?** SIGHUP, as from a dropped terminal, ends the run like
   a kill. Nothing is printed of a fetch that may have taken two hours, and a back-off that's on its
   way is lost. With `Retry-After: 8`, the next run's request came after 4.3 s.

The other named gaps were settled in an earlier ticket, and behave as described. A request went out
during a back-off after a late reply, stalled or cut headers, an unreadable wait, a kill, and a failed
save of pace.json. A hot spot that may start over its limit gets no warning. I didn't try natural
cooling, which the model doesn't have.

## 2027-01-07, at f151058
Two more bugs, numbered after those above. Both are small, and allow too little.

I looked where the last review didn't, and these held:
- 2,000 drawn sites with round ratings, offsets and plans. Every load, verdict, cap and spare matched
  the same model worked to 70 digits. Then 420 sites that settle exactly at a limit found bug 4.
- HTTPS, with Ctrl-C sent to the process group and SIGTERM to the TLS helper too, and a run that's
  suspended during a handshake or a reply. No back-off was lost, and the limit was kept.
- Addresses with a path or a query, replies in small chunks or of 12 MB (19 MB is listed as not
  fetched), odd times in the JSON, huge waits, and options at the ends of their ranges.
- Closed or full output streams, odd state folders, and spreadsheets' blank columns and decimal commas.

As above, a site has Mill Lane's ratings, and every forecast is 30.0, apart from what's given.

### Bug 3: oil that starts over its limit still gets 0% in the second hour, long after it has cooled
- **Input.** `oil_limit_c` is 100 and `start_oil_c` is 101. The run starts at 09:05.
- **Right answer.** 0% at 09:00, and at least 115% at 10:00, which is what oil at 100 gets. With no
  load, the oil is under its limit in four minutes, and at 85 by 10:00. NOTES.md gives cooling oil the
  minutes that are left, takes an hour to end no hotter than its limits allow, and says that 0% means
  that no load is within the limits.
- **What it did.** 10:00 has `0%` and `top oil` too, so the table keeps the transformer unloaded for
  a whole hour more. The site is rightly under `Too hot`, and its 48-hour allowance is 0% either way.
- **Also seen** at 09:00:01 on a simulated clock, and in the built tool at 34 minutes past. So unlike
  bug 1, it needs no special minute. Mill Lane's own ratings show it with oil at 115 and a start at
  09:20 or 09:30, though that oil is under 104 by 10:00.

### Bug 4: a load that settles exactly at the oil limit can be called over it
- **Input.** `oil_rise_c` is 65, `oil_limit_c` is 105 and `oil_minutes` is 45. Every forecast is 40.0,
  and the plan is 40 MVA (100%) in every hour. I ran it at 16:33.
- **Right answer.** The table has 100%, the plan fits with 0% to spare, and the exit code is 0. The oil
  heads for 40 + 65 = 105 from below, so it never passes 105. With `oil_minutes` of 44 or 46, the plan
  does fit.
- **What it did.** The heading is `99% of 40 MVA`, the plan `passes top oil` in its 28th hour and
  `fits if capped at 99%`, and the exit code is 1. One hour at 40.0 among hours at 35.0 is enough for
  the 99%. It's rare: 12 of the 420 sites, all with 45 minutes.

### For the owner to decide
The two questions above are still open.

3. **Should an option that's given twice be refused?** With `--plan north.csv --plan south.csv`, the
   first file is never opened. A site whose plan in it passes the hot spot in the second hour got no
   verdict, and the run said `Plans: 0 over, 0 unchecked, 1 fit`, with exit code 0 and no warning.
   Likewise `--limit 1 --limit 100` uses 100.
4. **Should hourly plans be refused or spread where the zone is half an hour off UTC?** A row counts
   only for the UTC hour that it starts in, as the ticket asked. So 52.8 MVA (132%) at 06:00 and 07:00
   in +05:30 is taken to end at 02:00 UTC, though the planner means 02:30. With `--spare-hours 1`, hour
   02:00 shows a plan of 70% and a spare of 61%. Taking that spare gives 193% for half an hour, and by
   README.md's equations a hot spot of about 190. Half-hourly rows avoid it, but nothing says so.
5. **Should a timeout slow the requests?** NOTES.md assumes that no request arrives after its timeout,
   but rule 4 and README.md give no such exception. A server that stalled for 9 s, and then read its
   waiting connections, got 8 requests at once, with `--limit 2 --window 2s --timeout 0.5s`.
6. **Are long windows meant to work?** With `--limit 1000 --window 24h`, a run that made two requests
   leaves the next a wait of a whole day. With `--window 1h`, one 503 with no `Retry-After` ends the
   fetch, and the report says that the server asked for 3600 s. SPEC.md speaks only of minutes.
