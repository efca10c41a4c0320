# Reviews

## 2027-01-08, at f78f85e

One bug, in how the editor takes a touch. No figure was wrong for the sheet that the page had saved.

### What was tried

All of it ran on the built site, in Chromium.

- 300 generated sheets against a model written for this review, with sharing, proposals, growth,
  seasons, starts and kept servers. Each team's charge, the servers and "Proposal adds" agreed to the
  cent, in the bill and in every month of the plan.
- 500 streams and readers, all shared among 500 teams, with the largest numbers. The bill's CSV added
  up, and the slowest step, an Undo, took about 3 seconds.
- Links with bad teams, percentages, ids and sources, and files that were empty or cut short. All were
  refused. Odd numbers in English and German, odd names, and names that look like formulas in the CSVs.
- Double clicks, Undo and Redo across changes of teams and sharing, two tabs, full storage, and
  replacing a sheet by a link and getting it back.
- Leaving a field without Enter, by mouse, pen, keyboard and touch. The layout for a phone, and for
  paper with long names and amounts in the millions. Touch was emulated, so no real phone was tried.

### Bug

**1. On a touch screen, touching a feed's chart throws away the rates or the peak that were just typed.**

- Input: with a touch screen, open the example and tap Truck pings. Open "Type or paste each hour's
  rate", and replace its text with `200m` 24 times. With the cursor still in that box, tap the 00:00
  column of "Messages through the day", halfway up. Then tap Done. It's the same at 390 × 844 and at
  1180 × 820, and a drag does it too.
- Right answer: 23 hours at 200,000,000, and **15 servers at $9,600.00**. README.md says that a number
  takes effect when you leave its field, and that pasted rates are used exactly. The same steps with a
  mouse or a pen give that.
- What it did: the 24 rates vanish from the box, with no message. The feed has its old day, with
  00:00 redrawn, and the page says **9 servers at $5,760.00**. Undo doesn't bring the rates back.
- The peak is lost too. Type `144m` in "Messages at its peak", and tap 00:00 near the top of the chart.
  The field becomes 76,000,000 and the page says 9 servers, where a mouse gives 10.

### For the owner to decide

These follow the rules as they're written, but could hurt a user.

1. **The arrow keys can end a sharing on the way to another team.** Share Depot arrivals with Customer
   care at 30%. In "Billed to", with its list closed, press Up twice to go from Analytics to Fleet.
   That passes Customer care, so the sharing ends with no message, and Fleet pays $1,716.58. Picking
   Fleet from the open list keeps it, and Fleet pays $1,646.64. Undo restores it. Should passing a
   team count as choosing it?
2. **Moving the first month past a start drops a running feed from most of the plan.** Approve the
   example, whose Partner truck pings start in April, and set the first month to May. The feed now
   starts in the plan's last month, so May has 7 servers and the year costs $66,560.00. As "Already
   running", it's 9 servers and $77,440.00. README.md names this limit, but the page gives no warning.
3. **A plan's first month can be short of disk after a peak season.** In the example, give Parcel scans
   no growth. With January first, January has 7 servers. With December first, the same January has 10,
   since December's peak is still on disk. With 60 days kept it's 40 servers, against 68 with November
   first. README.md names this limit too, and the page doesn't.
4. **Escape drops what's being typed, with no message.** It closes the editor, and 24 pasted rates go
   with it. "Done" keeps them.
5. **A column of hours can pass for thousands.** Paste the 24 lines `1,500` to `24,500`, meaning 500 in
   each hour, and the peak becomes 24,500. The owner has already chosen to keep README.md's advice
   about this, but the hint under the box doesn't mention it.

Two more limits that the owner has accepted behave as README.md says. The example's night batch,
Warehouse load, pays $0.00. A silent feed with 9 copies adds two servers to the example, and pays nothing.
