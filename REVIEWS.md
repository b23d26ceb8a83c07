# Reviews

## 2027-01-09, of 86df586

I ran the built page in headless Chromium, with real mouse, key and touch events.

- **Timing and shortening.** 525 random outlines, with ladders, pairs, switching sides, alternation and intervals, were compared with a separate model: each set's start, side and amount, the duration, and the rounds that run over. 341 were shortened and 176 refused, and I checked the fit, protected sets, equal sides, whole cycles, rounds given back and "No longer done". Where an outline was small enough, its refusal was compared with every allowed version. Nothing differed.
- **The rest of the page.** I tried odd entries and names, edits over the limits, dragging, Undo, deleting and restoring, damaged and repeated files, two tabs, a failed save, long sequences on a phone and on paper, and the timer in front, hidden and frozen. Shortening 120 blocks and 938 sets took 1.5 seconds.
- **Not tried:** a real phone, a real speaker, or another browser.

### Bugs

**1. In a hidden tab, the timer misses the start of a round, and sounds its start beep 51 seconds late.**

- *Input:* An "Every minute" block (10 rounds, every 60 seconds, switching sides) holds 5 reps of Snatch. Press Start timer and Go. After 5 seconds, bring another tab to the front, as a coach would to play music, and leave it there.
- *Right answer:* Three short beeps and then a long one at 1:00, 2:00, 3:00 and so on, as there are with the tab in front. At the least, no beep at a wrong time: README.md says "A beep that would be a second or more late is dropped."
- *What it did:* The rounds at 2:00, 4:00 and 6:00 got no beeps. The long beep sounded instead at 2:51, 4:51 and 6:51, during the wait, nine seconds before the next round's own. A class that goes by the beeps misses a round, and then starts at the wrong time. With the browser muted, the long beep came 27 seconds late in every round from the third. Freezing the tab from 0:50 to 1:25 gave a long beep at 1:25.
- signals.tests and the claim in signals.stet ask for a long beep after a late wake, with no limit on how late, so they disagree with that rule.

**2. A press is lost if it follows typing that changes the layout of the settings.** This one is small.

- *Input:* In Kettlebell Ladders, select Goblet squat, type 3 in Sets, and without pressing Enter click "Chest".
- *Right answer:* 3 sets, and Chest is on, as it is if Enter is pressed first. README.md says that a setting is saved as its field is left.
- *What it did:* It saved 3 sets, the Ladder fields appeared, and Chest stayed off, with no message. So the totals leave those sets out of Chest unless she notices. A tap does the same. So does typing 5 in Rounds for Finisher, with "Switch sides each round" on, and then clicking "Alternate what's inside". No press that I tried changed a wrong setting.

### For the owner to decide

README.md names each of these. I tried them, and each could hurt a coach.

- **One unreadable card hides the whole catalog.** With one number in the saved text changed by hand to 31 rounds, the page warned and showed the samples. After "New workout" the warning was gone, and her own cards were only under "catalog.unread", which the page can't open. I found no way to make the page itself save such a card.
- **An odd number of rounds that switch sides gets one more.** Five minutes of snatches and a 60-second Plank take 7:00, not 6:00. The settings say why, but the ticket didn't ask for it.
- **Sides that are only in the names can be left unequal.** A circuit of 4 rounds holds a 1-round alternation of "Left lunge" and "Right lunge", 20 reps each. Shortened to 3 minutes, it does left, right, left, with no warning.
- **A session that could be met can be refused, where blocks alternate.** Climb (2 rounds, adding 60 seconds) holds Turns (2 rounds), which holds a 1-round alternation of a 600-second Run ("Keep at least" 0) and a 60-second Plank. One minute is refused, naming 2:00, though 1 round of Climb without the Run takes 1:00. None of the random refusals that I compared was like that.
- **After a failed save, another tab's save blocks this tab's.** Its edits stayed unsaved even once the storage worked again, and a reload dropped them without asking. The warning to download was in sight throughout.

## 2027-01-09, second review, of 21e0ef8

I ran the built page in headless Chromium, and looked where the review above didn't. The code hasn't changed since, so its two bugs are still open.

- **Shortening's rules that are only tested.** 1,625 random outlines were shortened and checked against a separate model, many with intervals or with nothing that has to stay. I checked that spare time goes to the higher priority, that no cut is idle, and which blocks are called left out. For 451 more that were refused, the suggested session was then accepted. Nothing differed. A contrived outline at the limits held the page for 14 seconds, and two large ordinary ones for about 1.
- **The timer and the totals.** For 114 random workouts, every second's beep, step, side, countdown and round agreed with the model, as did the muscle groups and equipment changes.
- **Editing.** Through 1,298 random clicks, keys, moves, Undos and Redos, the outline, settings and duration agreed with what was saved. I also tried dragging in the middle of typing, double clicks, entries such as "2,5" and "1:30", broken Unicode, odd file names and addresses, blocked storage, a catalog of 1,000 cards, printing 120 blocks or in dark mode, and small and sideways screens.
- **Not tried:** a real phone, a real speaker, or another browser.

### Bugs

None gives a wrong duration or breaks a rule of SPEC.md.

**1. After a click on the page's margin or top bar, Ctrl+Z takes back the wrong edit, or none.**

- *Input:* In Kettlebell Ladders, select Goblet squat, type 20 in Reps and press Enter. Turn on "Left, then right", which makes it 40:36. Click a blank spot in the top bar, or in the margin of a wide window. Press Ctrl+Z, and select Plank.
- *Right answer:* The last edit is undone, which leaves 20 reps, the switch off and 34:40. It does that without the click, and README.md says "Ctrl+Z undoes an edit."
- *What it did:* The switch stayed on, and Reps went back to 6. That was saved, and after a reload it's "6–12 reps · each side" and 35:00, a version that she never wrote. If nothing had been typed, as after deleting Plank and clicking the margin, Ctrl+Z did nothing.
- If Reps is typed as above and Ctrl+Z is then pressed in the Shorten dialog, nothing is undone. But after Cancel, "Catalog" asks "Leave without saving what you've typed?", though all of it is saved.

**2. On a phone, every start time from 1:00:00 on is broken in the middle of its seconds.** This one is small.

- *Input:* In Heavy Supersets, give "Press and hinge" 10 rounds, which makes it 1:07:11. At 360, 390 or 430 pixels wide, scroll to the end of the sequence.
- *Right answer:* "1:05:27" on one line, as on a wide screen. README.md says that the page fits a phone.
- *What it did:* It showed "1:05:2", with "7" on the line below, and likewise for all 13 steps past the hour.

**3. On a phone held sideways, the timer's button covers part of the "Next:" line.** This one is small too.

- *Input:* A workout starts with 5 reps of "Single-arm kettlebell snatch", marked "Left, then right". Press Start timer in a window of 844 by 340, which leaves room for the browser's bar.
- *Right answer:* The next set can be read, as it can at 844 by 390.
- *What it did:* The name took two lines, and Go was drawn over the foot of the next set's name. At 667 by 320, in a round on the clock, the button hid most of that line.

### For the owner to decide

I tried each of these. README.md names the first two.

- **Raising an exercise's priority can remove it.** A protected 5-minute warm-up is followed by Finisher (1 round, "Trim first", "Keep at least" 0), which holds 5 sets of a 60-second Swing. Shortened to 9 minutes, it keeps 4 sets and takes 9:00. With Swing marked "Trim next" or "Trim last", it keeps none and takes 5:00. The dialog does name the loss.
- **A killed browser loses a recent edit.** An edit made 2 seconds before was gone, with no warning. One made 10 seconds before was kept.
- **The timer follows the device's clock.** With the page's clock set back 10 minutes just after Go, the timer stood still at its start. Set forward, it skipped 10 minutes of the workout.
- **Deleting a workout in another tab ends its running timer.** Undo brings the card back, but not the timer or its place. An edit in another tab leaves the timer alone.
