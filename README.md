# Rounds Within Rounds

A page for a fitness coach. You outline a workout as blocks within blocks, with rounds, ladders, left-right pairs, sides that switch each round, alternating exercises and rounds on the clock. It unrolls into a sequence that's timed to the second, totals the work for each muscle group and the equipment changes, and trims itself to fit a shorter session.

It's written in Stet and has no server. Stet's pages are experimental, and this one has been tried only in Chromium.

    stet run --watch      # serves it at http://127.0.0.1:8080 (needs Node 22.15 or later)
    stet test --scripts   # needs Chromium; only the script checks the sound and the screen
    stet prove
    stet build && SITE=site/tmp/site slow/hidden_tab.mjs   # ten minutes, in a hidden tab
    stet release          # writes the site to site/dist, to be served at the top of a site

## Using it

- **Open a card** in the catalog, or start a new workout. Its dial shows time clockwise: rings are rounds, rays are sets and gaps are rest.
- **Select a block** in the outline or on the dial to change it. Add exercises and blocks below the outline, and move them by dragging or with the arrow buttons. Ctrl+Z undoes an edit, and Ctrl+Shift+Z redoes it.
- **Put a block on the clock** with "Start a round every", or add an "Every minute" block. Any rounds that won't fit their interval are listed under "Running over".
- **Work one side at a time** with "Left, then right", which does both sides in each round, or "Switch sides each round", which does one.
- **Shorten** asks how long the session is, shows which rounds and exercises would go, and adds the result to the catalog as a second card. That card is a copy, so later edits to the first don't reach it.
- **Start timer** leads a class through the sequence, with a countdown and beeps.
- The catalog is saved in this browser. The "More" menu prints a workout, or downloads it as a file that the catalog can open elsewhere.

## The rules

The brief has three:

1. When several nested blocks end together, only the longest of their rests is taken.
2. Shortening never removes a protected warm-up, or leaves the two sides with unequal work.
3. The stated duration equals the sum of the unrolled steps, to the second.

Beyond those, the page does this:

- **Pace and rest.** The time for a rep and the rest after a set pass down the outline until a block sets its own. The rest after a round belongs to its block alone. A set's time is rounded up to a whole second. A workout ends with its last set, with no rest after it.
- **Ladders** add reps or seconds each round, or every second round where a block switches sides, and nested ones add up. One that goes down stops at 1.
- **A pair** does each round on the left and then on the right, on the same rung. "Left, then right" is the way to make a pair. An exercise has no side of its own, and the page can't tell one from its name.
- **Switching sides** ("Switch sides each round", or "each set") does rounds 1, 3, 5 on the left and 2, 4, 6 on the right. Each has its own number, rest and interval. The block's ladder climbs every second round, and alternation in it or inside it takes its turns on each side separately. Turning this on turns "Left, then right" off, and the other way around.
- **An odd number of rounds** would leave the sides unequal, and shortening couldn't mend that in a protected block. So a block that switches sides always ends on the right: 5 rounds are done as 6. The setting stays as it was typed, with a note under the switch, and everything else counts the rounds that are done.
- **The outermost block that sets a side** decides it. Inside that block neither switch has any effect, on ladders, odd rounds or shortening either. The outline still names the setting, and the settings say that it has no effect.
- **An alternating block** does one of its children each round, and carries on where it stopped when an outer round comes back to it. A child that's left out leaves its turn empty.
- **An interval** ("Start a round every", or "Start a set every") puts a block on the clock. It's 5 to 900 whole seconds, belongs to its block alone, and can't be set for the whole workout. It counts from the start of a round's first set, and what's left when the last set ends is the round's wait. A paired block does both sides in one interval, a block inside a pair has its own intervals on each side, and a round with no set takes no time.
- **A wait** is one more rest that falls due as its round ends, even a block's last round, so only the longest is taken. It counts as rest in the totals and for equipment changes. The sequence calls a step a wait if no rest that's due there is longer, and says whose it is.
- **Running over.** Work is never cut or hurried. A round runs over if, with the rest that's due after it, it takes longer than its interval. That counts only the rests and waits of its own block and those inside it, including an exercise's inherited rest, and none after the workout's last set. The next round starts late, and gets a full interval. So from one round of a block to its next is exactly the interval, plus any time that's listed. After its last round, a longer rest from a block around it may add more, and that isn't listed. The outline marks the block, and the page and the printout list each such round by its start, outer first on a tie.
- **Shortening** changes only numbers of rounds. It takes them from "Trim first" blocks, then "Trim next" and then "Trim last", never below a block's "Keep at least", and spreads the cuts among equals. Then it gives back any round or cycle that still fits, starting with the highest priority. So a low-priority round can survive in time that a longer, more important one couldn't use. It never trims a workout to nothing. If those cuts don't fit, it tries keeping each block in turn, with the others at their minimums, starting with the highest priority.
- **Shortening on the clock** never changes an interval, and uses the true times with their waits. A block doesn't stay cut if it could have more rounds in no more time, as when a wait has grown to fill the cut. Each block is judged with the others as they end up. A workout's last round has no wait, so a cut there does save time.
- **Whole cycles.** A cycle is one round for each child of an alternating block, counting children that are left out. Such a block keeps either all of its written rounds or a whole number of cycles. Its minimum is the smallest such number that isn't below "Keep at least", so it keeps none only if that's 0. The setting stays as it was typed. A block that switches sides is trimmed in the same way, and its cycle covers both sides: 2 rounds, or 2 for each child if it alternates.
- **A block's own priority and minimum** govern its rounds, and what's inside goes with them, even an exercise marked "Trim last". The dialog names the loss.
- **A refusal** names the shortest version that was found. It doesn't try every combination, so where blocks alternate, a shorter one can be missed. That's because taking out a round there can move an exercise to a higher rung, or change whose turn comes. So it says "as far as you allow" only where nothing alternates.
- **The outline's words** about a block, such as "6 rounds · every 1:00 · switching sides", are never cut off. A row grows to hold them. A catalog card also says "switching sides" of a top-level block.
- **Times in the sequence** are whole and on one line, in any window from 360 pixels wide.
- **Left out.** The Shorten dialog and the cards say this of a block that has no set in the sequence, whatever its rounds.
- **No longer done.** The Shorten dialog names the exercises that have a set in the original and none in the shorter version. It gives each name once, in outline order, and skips one that's still done elsewhere under exactly that name. There's no such line if nothing is lost, or there's no shorter version.
- **Protection** covers everything inside a block, and the blocks around it keep their rounds too.
- **Totals.** A set counts in full for each of its muscle groups. An equipment change is a move from one piece to a different one, so neither the first pickup nor a bodyweight exercise is a change. A change adds no time, and one with no rest to make it in is pointed out.
- **The timer** gives a short beep in each of a step's last three seconds, a long one as the next step starts, and a longer one at the finish. Pressing Go or Resume, or skipping a step, makes no sound. If the browser suspends the sound, it's back by the next beep, or after the next Go or Resume where the browser insists on a press.
- **The timer in a hidden tab** gives the same beeps as one in front. No beep sounds a second or more from its time: one that can't start within 0.9 seconds is dropped, and a tone that the browser cuts short doesn't go on later. Where the browser stops the page or its sound altogether, the beeps that fell due meanwhile are dropped, even the finish, and the timer comes back at the right place.
- **The timer on the clock.** Through a round on the clock and the rest after it, the timer also shows the round's number, the time left in its interval (stopping at 0:00) and its sets. Like sets in a row share a line, and a list that's too long scrolls along by itself. The step's own time stays on the dial. A counted set in such a round ends with none of its beeps, if a rest or another counted set of the same round follows. Where intervals nest, a set's round is the innermost one, so a set that leads straight into an inner round still ends with beeps. The step after a silent ending keeps all three of its own short beeps, even if it's shorter than that.
- **The timer's buttons** never cover its words, in windows down to 667 by 320. Words that are too long for their room scroll.
- **Undo's keys.** Outside a text field, Ctrl+Z and Ctrl+Shift+Z do just what the Undo and Redo buttons do, wherever the last click was. In a text field they act only on what has been typed there since it was entered. In the Shorten dialog or the timer, they change nothing behind it.
- **A press after typing** saves the typing and then acts on what was pressed, as it would after Enter, even if saving moves that. If saving takes it away, the press does nothing more.
- **Saving.** A setting is saved as its field is left or Enter is pressed, and Back or a reload asks first if one is still being typed. An edit to a workout that another tab has changed meanwhile isn't made: the page shows the newer one, and asks for the edit again. A warning stays in sight while a save has failed. If another tab saves during that time, this one can't until it's reloaded, so download the workout first.

## Limits

- A workout has up to 120 blocks, 6 deep, and 1,000 sets. An alternating block is counted there as if it always did its largest child.
- Turns that come from an outer block's rounds aren't evened out, so a three-round circuit may still do push, pull, push. To keep two sides equal, make them a pair with "Left, then right", or switch sides each round.
- The page waits while it shortens. That takes about half a second for 40 exercises and 800 sets, and can take some seconds for a contrived outline at the limits.
- A browser can still freeze a hidden tab or take its sound away, as a phone may when it's locked or goes to another app. There are no beeps for as long as that lasts. Only a tab in front keeps the screen on, and a wireless speaker adds its own delay to every beep.
- The catalog is saved as one text. If any card in it can't be read, the page warns and shows the samples, and the next save moves the text to the storage key "catalog.unread", which the page can't open. A browser that's killed can also lose its last minute of saves.

## What's proved

These hold for every workout that the page accepts. They're about the answers that the page works out. How it shows, sounds and stores those is only tested.

| Rule | Where |
|-|-|
| The duration is the sum of the steps, and each step starts as the one before it ends. | timeline.stet |
| Between two sets there's at most one rest. It's the longest of the one that the exercise inherits, and the rests and waits of the outline's rounds that end there. A wait is what's left of the interval, counted from the round's first set. No rest follows the last set. | breaks.stet, laps.stet, timeline.stet |
| After a round on the clock, the next set starts exactly one interval after that round did, plus any time that's listed under "Running over". That doesn't cover a round that ends together with one around it. | overruns.stet, laps.stet, timeline.stet |
| "Running over" lists just the rounds that do, and by how much. They're in order of their starts, with the outer one first on a tie. | overruns.stet, rests.stet |
| Pace and rest pass down, and each round adds its ladder's rung. Where a block switches sides, two rounds share a rung. A set has at least 1 rep or second, and its reps take their time at the pace, rounded up. | context.stet |
| The left and the right do the same exercises, for the same reps and time, in the same order. That's true before and after shortening. It covers the sides that "Left, then right" or switching sides sets, and not a side that's only in an exercise's name. | balance.stet |
| Where a block switches sides, and none around it has set one, every set of its odd rounds is on the left, and every set of its even rounds on the right. It does the rounds that are written, and one more only if those are odd. | balance.stet, context.stet, outline.stet |
| A shorter version fits its session, and has every protected set of the original, unchanged and in order. | protection.stet, shorten.stet, offer.stet |
| Apart from its title, a shorter version differs only in its numbers of rounds, so it has the same intervals. No number is raised or goes below "Keep at least". | trim.stet, shorten.stet |
| In a shorter version, a block that alternates, or whose switching of sides takes effect, keeps all of its rounds or a whole number of cycles. Its minimum is the smallest such number that "Keep at least" allows. | trim.stet, shorten.stet, offer.stet |
| "No longer done" has just the names that have a set in the original and none in the shorter version, each once. It has none if there's no shorter version. | losses.stet, offer.stet |
| The time that a refusal names is that of a version that you allow, and is too long for the session. | shorten.stet, offer.stet |
| Each muscle group that gets any work is listed once, longest first, with the sets, reps and time of just the sets that work it. The totals for each side and for protected work count just their own sets too. | totals.stet |
| An equipment change is listed for just those sets that need a different piece from the last one used, with the set's start and the rest before it. The equipment to lay out has each piece that's used, once. | totals.stet |
| The timer picks a short beep for each of a step's last three seconds, a long one for the second in which the next step starts, and a longer one for the second of the finish. It picks none in any other second, or when it has slept through a whole one. The only ending without beeps is that of a counted set on the clock, before a rest or another counted set of its innermost round. That the page is woken each second, and plays the beep in time, is only tested. | signals.stet, unroll.stet |
| The timer's clock asks for no beep while the sound is off. | player.stet |
| The catalog takes an edit only if it still has the version of the workout that was edited, and it loses no other card. That the page gives it the right version, and that the browser keeps the result, are only tested. | catalog.stet |
| A workout is never trimmed to nothing. | shorten.stet, limits.stet |

The next two are proved only for a workout that has something left however it's trimmed, such as one with a protected set.

| Rule | Where |
|-|-|
| If trimming the lower priorities to their minimums is enough to fit the session, then it isn't refused, and the blocks of higher priority keep their rounds. Such a block may still be done less often, or not at all, if a block around it is trimmed. A priority passes down any number of levels. | priorities.stet, shorten.stet, offer.stet |
| A workout is refused only if it's too long with every block at its minimum, and the refusal names no more than that takes. | shorten.stet, offer.stet |

The proofs don't show that shortening ends, how long it takes, or that it cuts no more than it needs to.

## What's only tested

- That a pair is done on both sides, and whose turn it is in an alternating block, on each side. Generated outlines are compared, step by step, with a second timing written another way (model.tests).
- That a refusal names the very shortest version, where no block alternates. Small generated outlines are compared with every version that they allow.
- The priorities and refusals of a workout in which everything may be left out.
- That cuts are spread among equals, that spare time goes to the higher priority first, and that no round or cycle is left out that would still fit.
- That no block stays cut, in a workout with an interval, if it could have more rounds in no more time.
- That a round which runs over is listed only once, with the right name and number. The list is compared with the second timing's.
- That the session which a refusal suggests is then accepted.
- Which blocks are shown as left out, and the order of the names that are no longer done.
- The edits, the other limits, files and the rest of saving, including two tabs, the warnings and a catalog from before there were intervals or sides that switch.
- That the timer asks for each beep at the right second, and for none while it's paused or closed. Likewise, that it asks for the screen to stay on only while it runs.
- What Undo's keys do from each kind of place on the page, and that a click or a tap after typing does what it would after Enter. Both are tried in Chromium.
- What the page shows, including the rounds that the dial and the sequence give for each set, which rests are called waits, and the timer's round, time left and sets. The page tests read back its figures and lists and compare them with answers worked out by hand, and check that it fits a phone, with none of the outline's words about a block cut off, no time in the sequence broken, and no word of the timer's under a button.
- That the countdown's and the next step's tones reach the browser's audio output, at the right seconds and pitches, and that a wake lock is held while the timer runs and let go afterward. A page test can't observe either, so test/timer.mjs runs the built page in Chromium.
- That the beeps return after the sound is suspended or closed, with silent presses, and that a beep which was missed meanwhile isn't played late. The same script checks that.
- That a hidden tab gives every beep, and that none is late however the page and its sound are held up. That script acts out a browser that slows or freezes the page, and slow/hidden_tab.mjs has Chromium really do it.

Nothing checks that a speaker really sounds or a screen really stays lit, or what any browser but Chromium does. A browser that insists on a press is only acted out by that script.

## The code

It's all in site/src, apart from the timer's scripts in test/ and slow/.

- **The rules** have no state or views. outline has the types, context, unroll, rests and timeline make the sequence, and trim and shorten make a shorter one. losses names what that drops, totals adds a sequence up, overruns lists the rounds that run over, clocked finds the timer's round, and signals has the beeps.
- **The proofs** compare that code with efforts and breaks, which give an outline's sets and rests as formulas, and with priorities. Don't merge those with the code that they check. balance, protection and laps are lemmas.
- **The state** is in shelf (the saved catalog), editing (the selection and Undo) and filing. undo_keys hears Undo's keys anywhere on the page, and presses keeps a click on its control when saving moves that.
- **The views** start at app, which shows cards or workout. Each has its styles beside it.

The page uses Stet's look, tree_view, data_table, undo, uploads, icons, dialog, toasts, menus, tooltips, shortcuts and combobox. It leaves these:

- MultiSelect, since all nine muscle groups fit as toggles that take one tap.
- dialog.Sheet for a block's settings on a phone, since it's modal and the outline has to stay usable.
- data_table for the muscle groups, which are a bar chart, for the rounds that run over, which are sentences, and its cards on a phone, which would give each step five lines.
- sortable, since tree_view's own dragging handles nesting.
- diff_view, since a shorter version differs only in counts, which a row of bars shows better.
- tabs, panes and zoomable, since the outline, its settings and the whole dial fit side by side.
