# Reviews

## 2027-01-07, at 9605cd4
Two bugs, both of which allow too little. Nothing that was tried allowed too much.

I ran the built tool against a scripted server, and `main` on a simulated clock at every minute of an
hour. I tried:
- 700 drawn sites with offsets and plans, whose tables, caps and spares I followed minute by minute
  with a quick and a slow winding. None passed a limit, apart from the sites listed as too hot.
- Odd offsets, loads, names, times, headings and JSON, and files that were cut short, doubled, piped
  or reached through a link.
- About 45 kinds of back-off and broken reply, signals and kills, two runs at once, and a damaged
  pace.json. Only the gaps that README.md names let a request out early.
- 10,000 sites with plans (14 s), and a year of plans for 600 sites (5 s, 780 MB).

Below, a site has the ratings of Mill Lane in examples/sites.csv, apart from those that are given.

### Bug 1: oil that starts exactly at its limit gets 0%, if the run starts in certain minutes
- **Input.** `oil_limit_c` and `start_oil_c` are both 100, and every forecast is 30.0. The run starts
  at 43 minutes and 30 seconds past any hour.
- **Right answer.** 115% for the 48 hours, as a run a minute earlier or later gives, and as oil at
  99.9 gets in the same minute. NOTES.md says that oil exactly at the ceiling isn't over it, and that
  0% means that no load is within the limits.
- **What it did.** The first hour has 115%, and the second has `0%`, `top oil` and
  `<- limiting hour`. So the site's heading is `0% of 40 MVA`. There's no warning, and the exit code
  is 0.
- **Also seen** with both at 95 at 51:30 past, and with both at 91.7 at 08:25 past. In that last run,
  a steady plan of 100% fitted with 7% to spare in the very hour whose `Load` was 0%.

### Bug 2: the cool hour after a short hot spell gets 0%
- **Input.** `oil_limit_c` is 50 and `start_oil_c` is 30. The forecast is 20.0 for ten hours, 45.0
  for three, and then 20.0 to the end. I ran it at 16:08.
- **Right answer.** 65% in the first hour after the spell, as in the hours after it. The site isn't
  too hot, so by rule 8 its oil starts that hour at 50 or under. NOTES.md says that earlier hours are
  taken to end as hot as the limits allow, and lets a cool hour have 0% only before a hot one.
- **What it did.** That hour has `0%` and `top oil`. Yet the table's own loads, with 65% (26 MVA) put
  in that hour, are a plan that the tool says fits. The 0% rows before and during the spell are as
  documented, so the 48-hour allowance is 0% either way.

### For the owner to decide
1. **Should a heading that's nearly `ambient_offset_c` be refused?** With a space before or after it,
   or as `Ambient_Offset_C` or `ambient_offset`, the column is ignored, as README.md warns. A site with
   an offset of 8 then gets 119% in place of 114%, with exit code 0 and nothing on standard error.
   That's the overload that the offset was added to prevent. The check with no server passes too. It's
   easy to do: add `, ambient_offset_c` to the heading and `, 8` to a row, which is a valid cell.
2. **Should a hang-up be treated like Ctrl-C?** SIGHUP, as from a dropped terminal, ends the run like
   a kill. Nothing is printed of a fetch that may have taken two hours, and a back-off that's on its
   way is lost. With `Retry-After: 8`, the next run's request came after 4.3 s.

The other named gaps were settled in an earlier ticket, and behave as described. A request went out
during a back-off after a late reply, stalled or cut headers, an unreadable wait, a kill, and a failed
save of pace.json. A hot spot that may start over its limit gets no warning. I didn't try natural
cooling, which the model doesn't have.
