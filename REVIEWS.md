# Reviews

## 2027-01-08, at f78f85e

One bug, in how the editor takes a touch. No figure was wrong for the sheet that the page had saved.

### What was tried

All of it ran on the built site, in Chromium.

- 300 generated sheets against a model written for this review, with sharing, proposals, growth,
  seasons, starts and kept servers. Each team's charge, the servers and "Proposal adds" agreed to the
  cent, in the bill and in every month of the plan.
- 500 streams and readers, all shared among 500 teams, with the largest numbers. The bill's CSV added
  up, and the slowest step, an Undo, took about 3 seconds.
- Links with bad teams, percentages, ids and sources, and files that were empty or cut short. All were
  refused. Odd numbers in English and German, odd names, and names that look like formulas in the CSVs.
- Double clicks, Undo and Redo across changes of teams and sharing, two tabs, full storage, and
  replacing a sheet by a link and getting it back.
- Leaving a field without Enter, by mouse, pen, keyboard and touch. The layout for a phone, and for
  paper with long names and amounts in the millions. Touch was emulated, so no real phone was tried.

### Bug

**1. On a touch screen, touching a feed's chart throws away the rates or the peak that were just typed.**

- Input: with a touch screen, open the example and tap Truck pings. Open "Type or paste each hour's
  rate", and replace its text with `200m` 24 times. With the cursor still in that box, tap the 00:00
  column of "Messages through the day", halfway up. Then tap Done. It's the same at 390 × 844 and at
  1180 × 820, and a drag does it too.
- Right answer: 23 hours at 200,000,000, and **15 servers at $9,600.00**. README.md says that a number
  takes effect when you leave its field, and that pasted rates are used exactly. The same steps with a
  mouse or a pen give that.
- What it did: the 24 rates vanish from the box, with no message. The feed has its old day, with
  00:00 redrawn, and the page says **9 servers at $5,760.00**. Undo doesn't bring the rates back.
- The peak is lost too. Type `144m` in "Messages at its peak", and tap 00:00 near the top of the chart.
  The field becomes 76,000,000 and the page says 9 servers, where a mouse gives 10.

### For the owner to decide

These follow the rules as they're written, but could hurt a user.

1. **The arrow keys can end a sharing on the way to another team.** Share Depot arrivals with Customer
   care at 30%. In "Billed to", with its list closed, press Up twice to go from Analytics to Fleet.
   That passes Customer care, so the sharing ends with no message, and Fleet pays $1,716.58. Picking
   Fleet from the open list keeps it, and Fleet pays $1,646.64. Undo restores it. Should passing a
   team count as choosing it?
2. **Moving the first month past a start drops a running feed from most of the plan.** Approve the
   example, whose Partner truck pings start in April, and set the first month to May. The feed now
   starts in the plan's last month, so May has 7 servers and the year costs $66,560.00. As "Already
   running", it's 9 servers and $77,440.00. README.md names this limit, but the page gives no warning.
3. **A plan's first month can be short of disk after a peak season.** In the example, give Parcel scans
   no growth. With January first, January has 7 servers. With December first, the same January has 10,
   since December's peak is still on disk. With 60 days kept it's 40 servers, against 68 with November
   first. README.md names this limit too, and the page doesn't.
4. **Escape drops what's being typed, with no message.** It closes the editor, and 24 pasted rates go
   with it. "Done" keeps them.
5. **A column of hours can pass for thousands.** Paste the 24 lines `1,500` to `24,500`, meaning 500 in
   each hour, and the peak becomes 24,500. The owner has already chosen to keep README.md's advice
   about this, but the hint under the box doesn't mention it.

Two more limits that the owner has accepted behave as README.md says. The example's night batch,
Warehouse load, pays $0.00. A silent feed with 9 copies adds two servers to the example, and pays nothing.

## 2027-01-08, at b551d52

A second review of the same code, which looked where the one above didn't. Two bugs, both in how the
page takes keys and clicks. The first can leave a wrong sheet saved. The bug above is still open.

### What was tried

All of it ran on the built site, in Chromium. The arithmetic wasn't compared with a model again.

- Ctrl+Z inside and outside the fields, and after Remove, Approve and "Add a feed". Clicks that leave a
  field and so move the page, in seven sizes of window. Arrow keys in "Reads from" and the daily pattern.
- Back and Forward, with and without the browser's page cache, and after a change in another tab. A
  crashed tab, a restored browser session and a damaged save. None changed a saved figure.
- A link while a dialog is open, two links in a row, and a link to `index.html` with a query. Files with
  a byte order mark, with the sheet twice, and with misspelled keys.
- Negative growth, odd counts and broken Unicode through a reload. Team names that look alike, and
  titles as file names.
- Printing to A4 in dark mode, and with 60 teams and 131 line items. Widths from 320 to 1,280, and a
  phone on its side. Touch was emulated.

### Bugs

**1. Ctrl+Z in a field can keep the last change, and take back an earlier one in another field.**

- Input: open the example and pick Truck pings. Type `30` in "Days kept" and press Enter, which gives
  18 servers. Type `720m` by mistake in "Messages at its peak" and press Enter, which gives 122. Press
  Ctrl+Z, and since nothing happens, press it again. Click Done.
- Right answer: the mistake goes first, which gives **18 servers at $11,520.00**, and a second press
  gives the example's 9. The Undo button does that, and Ctrl+Z undoes the mistake too if she first
  clicks outside the fields. Even if the key is meant only for a field's text, it shouldn't change
  another setting while the last change stays.
- What it did: the peak stays at 720,000,000, and "Days kept" goes back to 3. Done saves that, as
  **23 servers at $14,720.00**, a sheet that she never had. There's no message. The Undo button can
  still get her back, if she notices.
- The field that changes can be out of sight. At 1400 × 900, enter `30` in "Days kept" and then `50` in
  "Growth a month", press Ctrl+Z twice, and click Done. The growth stays, "Days kept" is 3 again without
  having come into view, and the bill falls from 18 servers to 9.
- One press can do it. Change the sheet's title to `Budget`, click "Add a feed", press Ctrl+Z, and click
  Done. The feed stays, and the title is "Parcel network" again.

**2. A click on Approve is lost when it also leaves a field whose new value moves the button.**

- Input: in a window of 1366 × 768, open the example and pick Partner truck pings. With the page scrolled
  to its top, type `7` in "Days kept", don't press Enter, and click the middle of Approve.
- Right answer: 15 servers, with the proposal approved. README.md says that a number takes effect when
  you leave its field, and the same steps approve it at 1280 × 720 and 1440 × 900.
- What it did: 15 servers, but nothing is approved, and there's no message. The button moves a line
  between the press and the release. No data is lost, and a second click works.
- It depends on the window and the value. It also happens at 1024 × 768, and at 1400 × 900 with `900m` in
  "Messages at its peak", where a click on "Add a feed" is lost too.

### For the owner to decide

1. **Pointing something that runs today at a proposed feed overstates the proposal.** In the example,
   set Late parcels' "Reads from" to Partner truck pings. The card says "+$1,920.00 a month" and "from 6
   to 9 servers", though today's cluster has 7, so the bill would rise by $1,280.00. By README.md's rule
   Late parcels is now part of the proposal, and so it drops out of today's bill. Should the page warn?
2. **On a phone, a swipe to scroll the editor redraws the feed if it starts on the chart.** At 390 × 844,
   open Partner truck pings and swipe up from the chart's 16:00 column. That hour becomes 200,000,000,
   and 9 servers become 10, with no message. The hint does say "Drag to redraw", and it's a step to undo.
3. **Enter doesn't apply pasted rates, and a reload then drops them.** Paste `200m` 24 times into Truck
   pings' rates and press Enter. Unlike in a number's field, nothing changes, so the page still says 9
   servers where they need 15. A reload loses them without asking.
4. **A misspelled key in a file that was edited by hand is ignored.** A file with `"spare": 5` in place
   of `"spares": 5` opens with 2 spares and no message, so it has 9 servers where 12 were meant.
