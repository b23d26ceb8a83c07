# Reviews

## 2027-01-09, of 86df586

I ran the built page in headless Chromium, with real mouse, key and touch events.

- **Timing and shortening.** 525 random outlines, with ladders, pairs, switching sides, alternation and intervals, were compared with a separate model: each set's start, side and amount, the duration, and the rounds that run over. 341 were shortened and 176 refused, and I checked the fit, protected sets, equal sides, whole cycles, rounds given back and "No longer done". Where an outline was small enough, its refusal was compared with every allowed version. Nothing differed.
- **The rest of the page.** I tried odd entries and names, edits over the limits, dragging, Undo, deleting and restoring, damaged and repeated files, two tabs, a failed save, long sequences on a phone and on paper, and the timer in front, hidden and frozen. Shortening 120 blocks and 938 sets took 1.5 seconds.
- **Not tried:** a real phone, a real speaker, or another browser.

### Bugs

**1. In a hidden tab, the timer misses the start of a round, and sounds its start beep 51 seconds late.**

- *Input:* An "Every minute" block (10 rounds, every 60 seconds, switching sides) holds 5 reps of Snatch. Press Start timer and Go. After 5 seconds, bring another tab to the front, as a coach would to play music, and leave it there.
- *Right answer:* Three short beeps and then a long one at 1:00, 2:00, 3:00 and so on, as there are with the tab in front. At the least, no beep at a wrong time: README.md says "A beep that would be a second or more late is dropped."
- *What it did:* The rounds at 2:00, 4:00 and 6:00 got no beeps. The long beep sounded instead at 2:51, 4:51 and 6:51, during the wait, nine seconds before the next round's own. A class that goes by the beeps misses a round, and then starts at the wrong time. With the browser muted, the long beep came 27 seconds late in every round from the third. Freezing the tab from 0:50 to 1:25 gave a long beep at 1:25.
- signals.tests and the claim in signals.stet ask for a long beep after a late wake, with no limit on how late, so they disagree with that rule.

**2. A press is lost if it follows typing that changes the layout of the settings.** This one is small.

- *Input:* In Kettlebell Ladders, select Goblet squat, type 3 in Sets, and without pressing Enter click "Chest".
- *Right answer:* 3 sets, and Chest is on, as it is if Enter is pressed first. README.md says that a setting is saved as its field is left.
- *What it did:* It saved 3 sets, the Ladder fields appeared, and Chest stayed off, with no message. So the totals leave those sets out of Chest unless she notices. A tap does the same. So does typing 5 in Rounds for Finisher, with "Switch sides each round" on, and then clicking "Alternate what's inside". No press that I tried changed a wrong setting.

### For the owner to decide

README.md names each of these. I tried them, and each could hurt a coach.

- **One unreadable card hides the whole catalog.** With one number in the saved text changed by hand to 31 rounds, the page warned and showed the samples. After "New workout" the warning was gone, and her own cards were only under "catalog.unread", which the page can't open. I found no way to make the page itself save such a card.
- **An odd number of rounds that switch sides gets one more.** Five minutes of snatches and a 60-second Plank take 7:00, not 6:00. The settings say why, but the ticket didn't ask for it.
- **Sides that are only in the names can be left unequal.** A circuit of 4 rounds holds a 1-round alternation of "Left lunge" and "Right lunge", 20 reps each. Shortened to 3 minutes, it does left, right, left, with no warning.
- **A session that could be met can be refused, where blocks alternate.** Climb (2 rounds, adding 60 seconds) holds Turns (2 rounds), which holds a 1-round alternation of a 600-second Run ("Keep at least" 0) and a 60-second Plank. One minute is refused, naming 2:00, though 1 round of Climb without the Run takes 1:00. None of the random refusals that I compared was like that.
- **After a failed save, another tab's save blocks this tab's.** Its edits stayed unsaved even once the storage worked again, and a reload dropped them without asking. The warning to download was in sight throughout.
