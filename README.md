# Rounds Within Rounds

This is a web page for a fitness coach. You outline a workout as blocks within blocks, such as three rounds of a circuit whose reps climb each time. The page unrolls that into a sequence that's timed to the second, and totals the work for each muscle group and the equipment changes. When a session is too short for the workout, the page trims it by your priorities, and adds the shorter version to your catalog. A timer then leads the class through it.

The page has no server, and keeps your workouts in the browser. It's written in Stet, whose pages are experimental, and it has been tried only in Chromium, and never on a real phone.

## Starting it

You need Stet, and Node 22.15 or later. Run this in the project's folder, and then open http://127.0.0.1:8080.

    stet run --watch

To publish the page, run `stet release`. That writes it to site/dist, which has to be served at the top of a site.

## An example: fitting a workout into 20 minutes

A new catalog has four sample workouts.

1. Open **Kettlebell Ladders**. It takes 31:52. The outline shows a protected Warm-up of 5:30, The climb of 21:22 and a Finisher of 5:00.
2. Press **Shorten**. It asks how long the session is, and suggests 20 minutes. Leave that as it is.
3. Look over the result. The dialog shows a version that takes 19:24. The Finisher is marked "Trim first", and is "left out". The climb is marked "Trim last", and "keeps 3 of 4" rounds. The dialog also says "Protected work stays: 4:20", which is the Warm-up without its rests, "Left 2:39, right 2:39" and "No longer done: Jump rope, Plank".
4. Press **Add to catalog**. The catalog now has a card called "Kettlebell Ladders in 20", which takes 19:24 and says "Shortened from Kettlebell Ladders, 31:52". The original is beside it, unchanged.

## Writing your own

- **Press New workout,** or open a card. Its dial shows time clockwise: rings are rounds, rays are sets and gaps are rest.
- **Add exercises and blocks** below the outline, and move them by dragging or with the arrow buttons. Ctrl+Z undoes an edit, and Ctrl+Shift+Z redoes it.
- **Select a block** in the outline or on the dial, to set its rounds, ladder, sides, interval, pace, rest and priority. An "Every minute" block comes with its interval set.
- **Press Start timer** to lead a class through the sequence, with a countdown and beeps.
- **Use the "More" menu** to print a workout, or to download it as a file that the catalog can open in another browser.

## The rules

The brief, in SPEC.md, gives three rules that always hold.

1. When several nested blocks end together, only the longest of their rests is taken.
2. Shortening never removes a protected warm-up, or leaves the two sides with unequal work.
3. The stated duration equals the sum of the unrolled steps, to the second.

The rest are the page's own.

### Rounds, pace and rest

- **Pace and rest** pass down the outline: a block has the time for a rep and the rest after a set of the block around it, until it sets its own. The rest after a round belongs to its block alone. A set's time is rounded up to a whole second. A workout ends with its last set, with no rest after it.
- **A ladder** adds reps or seconds each round, and nested ladders add up. One that goes down stops at 1.
- **An alternating block** does one of its children each round, and carries on where it stopped when an outer round comes back to it. A child that's left out leaves its turn empty.
- **The totals** count a set in full for each of its muscle groups. An equipment change is a move from one piece to a different one, so neither the first pickup nor a bodyweight exercise is a change. A change adds no time, and one with no rest to make it in is pointed out.

### Sides

- **A block has two switches for sides,** and turning one on turns the other off. An exercise has no side apart from these, and the page can't tell one from its name.
- **"Left, then right"** makes a pair, which does each round on the left and then on the right, on the same rung of its ladder.
- **"Switch sides each round",** or "each set", does rounds 1, 3, 5 on the left and 2, 4, 6 on the right. Each round has its own number, rest and interval. The block's ladder climbs every second round, and alternation in it or inside it takes its turns on each side separately.
- **A block that switches sides always ends on the right,** so 5 rounds are done as 6. An odd number would leave the sides unequal, and shortening couldn't mend that in a protected block. The setting stays as it was typed, with a note under the switch, and everything else counts the rounds that are done.
- **The outermost block that sets a side decides it.** Inside that block neither switch has any effect, on ladders, odd rounds or shortening either. The outline still names the setting, and the settings say that it has no effect.

### Rounds on the clock

- **An interval** ("Start a round every", or "Start a set every") puts a block on the clock. It's 5 to 900 whole seconds, belongs to its block alone, and can't be set for the whole workout. It counts from the start of a round's first set. A pair does both sides in one interval, a block inside a pair has its own intervals on each side, and a round with no set takes no time.
- **A wait** is what's left of the interval when a round's last set ends. It's one more rest that falls due there, even after a block's last round, so only the longest is taken. It counts as rest in the totals and for equipment changes. The sequence calls a step a wait if no rest that's due there is longer, and says whose it is.
- **A round runs over** if, with the rest that's due after it, it takes longer than its interval. That counts only the rests and waits of its own block and those inside it, including an exercise's inherited rest, and none after the workout's last set. The outline marks the block, and the page and the printout list each such round under "Running over". They're listed by their starts, with the outer one first on a tie.
- **Work is never cut or hurried.** After a round that runs over, the next one starts late, and gets a full interval. So from one round of a block to its next is exactly the interval, plus any time that's listed. After its last round, a longer rest from a block around it may add more, and that isn't listed.

### Shortening

- **Only numbers of rounds change,** and a workout is never trimmed to nothing. The shorter card is a copy, so later edits to the original don't reach it.
- **Protection** covers everything inside a block, and the blocks around it keep their rounds too.
- **Rounds go in order of priority:** from "Trim first" blocks, then "Trim next" and then "Trim last". The cuts are spread among equals, and never take a block below its "Keep at least". If those cuts don't fit, the page tries keeping each block in turn, with the others at their minimums, starting with the highest priority.
- **Spare time is given back.** Any round or cycle that still fits returns, starting with the highest priority. So a low-priority round can survive in time that a longer, more important one couldn't use.
- **A block's own priority and minimum govern its rounds,** and what's inside goes with them, even an exercise marked "Trim last". The dialog names the loss.
- **A block that alternates or switches sides is trimmed by whole cycles.** An alternating block's cycle is one round for each child, counting children that are left out. Where a block switches sides, its cycle covers both: 2 rounds, or 2 for each child if it alternates too. Such a block keeps either all of its written rounds or a whole number of cycles. Its minimum is the smallest such number that isn't below "Keep at least", so it keeps none only if that's 0. "Keep at least" stays as it was typed.
- **On the clock,** shortening never changes an interval, and uses the true times with their waits. A block doesn't stay cut if it could have more rounds in no more time, as when a wait has grown to fill the cut. Each block is judged with the others as they end up. A workout's last round has no wait, so a cut there does save time.
- **A refusal** names the shortest version that was found. The page doesn't try every combination, so where blocks alternate, it can miss a shorter one, even one that would fit. That's because taking out a round there can move an exercise to a higher rung, or change whose turn comes. So it says "as far as you allow" only where nothing alternates.
- **"Left out"** is what the dialog and the cards say of a block that has no set in the sequence, whatever its rounds.
- **"No longer done"** names the exercises that have a set in the original and none in the shorter version. It gives each name once, in outline order, and skips one that's still done elsewhere under exactly that name. The dialog has no such line if nothing is lost, or if there's no shorter version.

### The timer

- **It gives a short beep** in each of a step's last three seconds, a long one as the next step starts, and a longer one at the finish. Pressing Go or Resume, or skipping a step, makes no sound.
- **No beep sounds a second or more from its time,** and a hidden tab gives the same beeps as one in front. A beep that can't start within 0.9 seconds is dropped, and a tone that the browser cuts short doesn't go on later.
- **If the browser stops the page or its sound,** the beeps that fell due meanwhile are dropped, even the finish, and the timer comes back at the right place. Sound that was suspended is back by the next beep, or after the next Go or Resume where the browser insists on a press.
- **Through a round on the clock** and the rest after it, the timer also shows the round's number, the time left in its interval (stopping at 0:00) and its sets. Like sets in a row share a line, and a list that's too long scrolls along by itself. The step's own time stays on the dial. Where intervals nest, a set's round is the innermost one.
- **A counted set on the clock ends with none of its beeps,** if a rest or another counted set of the same round follows. So a set that leads straight into an inner round still ends with beeps. The step after a silent ending keeps all three of its own short beeps, even if it's shorter than that.

### Editing and saving

- **A setting is saved** as its field is left or Enter is pressed, and Back or a reload asks first if one is still being typed. A press after typing saves the typing and then acts on what was pressed, as it would after Enter, even if saving moves that. If saving takes it away, the press does nothing more.
- **Ctrl+Z and Ctrl+Shift+Z** do just what the Undo and Redo buttons do, wherever the last click was, unless you're in a text field. There they act only on what has been typed since the field was entered. In the Shorten dialog or the timer, they change nothing behind it.
- **An edit to a workout that another tab has changed meanwhile isn't made.** The page shows the newer one, and asks for the edit again.
- **A warning stays in sight while a save has failed.** If another tab saves during that time, this one can't until it's reloaded. A reload drops what's unsaved without asking, so download the workout first.

### What stays readable

- **The outline's words** about a block, such as "6 rounds · every 1:00 · switching sides", are never cut off. A row grows to hold them. A catalog card also says "switching sides" of a top-level block.
- **Times in the sequence** are whole and on one line, in any window from 360 pixels wide.
- **The timer's buttons** never cover its words, in windows down to 667 by 320. Words that are too long for their room scroll.

## Limits

- A workout has up to 120 blocks, 6 deep, and 1,000 sets. An alternating block is counted there as if it always did its largest child.
- Turns that come from an outer block's rounds aren't evened out, so a three-round circuit may still do push, pull, push, or "Left lunge", "Right lunge", "Left lunge", with no warning. To keep two sides equal, use one of the switches for sides.
- Raising an exercise's priority can remove it from a shorter version, since a block around it that may be left out can then go first.
- The page waits while it shortens. That takes about half a second for 40 exercises and 800 sets, and has taken 14 seconds for a contrived outline at the limits.
- A browser can freeze a hidden tab or take its sound away, as a phone may when it's locked or goes to another app. There are no beeps for as long as that lasts. Only a tab in front keeps the screen on, and a wireless speaker adds its own delay to every beep.
- The timer follows the device's clock, so it goes back or skips ahead if that clock is changed while it runs.
- An open timer ignores another tab's edits to its workout. Deleting the workout there ends the timer, and Undo doesn't bring back its place.
- The catalog is saved as one text. If any card in it can't be read, the page warns and shows the samples. The next save ends the warning, and moves the text to the storage key "catalog.unread", which the page can't open.
- A browser that's killed can lose its last minute of saves.

## What's proved

A proof covers every input, where a test tries only some. These rules are proved for every workout that the page accepts. They're about the answers that the page works out. How it shows, sounds and stores those is only tested.

| Rule | Where |
|-|-|
| The duration is the sum of the steps, and each step starts as the one before it ends. | timeline.stet |
| Between two sets there's at most one rest. It's the longest of the one that the exercise inherits, and the rests and waits of the outline's rounds that end there. A wait is what's left of the interval, counted from the round's first set. No rest follows the last set. | breaks.stet, laps.stet, timeline.stet |
| After a round on the clock, the next set starts exactly one interval after that round did, plus any time that's listed under "Running over". That doesn't cover a round that ends together with one around it. | overruns.stet, laps.stet, timeline.stet |
| "Running over" lists just the rounds that do, and by how much. They're in order of their starts, with the outer one first on a tie. | overruns.stet, rests.stet |
| Pace and rest pass down, and each round adds its ladder's rung. Where a block switches sides, two rounds share a rung. A set has at least 1 rep or second, and its reps take their time at the pace, rounded up. | context.stet |
| The left and the right do the same exercises, for the same reps and time, in the same order. That's true before and after shortening. It covers the sides that "Left, then right" or switching sides sets, and not a side that's only in an exercise's name. | balance.stet |
| Where a block switches sides, and none around it has set one, every set of its odd rounds is on the left, and every set of its even rounds on the right. It does the rounds that are written, and one more only if those are odd. | balance.stet, context.stet, outline.stet |
| A shorter version fits its session, and has every protected set of the original, unchanged and in order. | protection.stet, shorten.stet, offer.stet |
| Apart from its title, a shorter version differs only in its numbers of rounds, so it has the same intervals. No number is raised or goes below "Keep at least". | trim.stet, shorten.stet |
| In a shorter version, a block that alternates, or whose switching of sides takes effect, keeps all of its rounds or a whole number of cycles. Its minimum is the smallest such number that "Keep at least" allows. | trim.stet, shorten.stet, offer.stet |
| A workout is never trimmed to nothing. | shorten.stet, limits.stet |
| "No longer done" has just the names that have a set in the original and none in the shorter version, each once. It has none if there's no shorter version. | losses.stet, offer.stet |
| The time that a refusal names is that of a version that you allow, and is too long for the session. | shorten.stet, offer.stet |
| Each muscle group that gets any work is listed once, longest first, with the sets, reps and time of just the sets that work it. The totals for each side and for protected work count just their own sets too. | totals.stet |
| An equipment change is listed for just those sets that need a different piece from the last one used, with the set's start and the rest before it. The equipment to lay out has each piece that's used, once. | totals.stet |
| The timer picks a short beep for each of a step's last three seconds, a long one for the second in which the next step starts, and a longer one for the second of the finish. It picks none in any other second, or when it has slept through a whole one. The only ending without beeps is that of a counted set on the clock, before a rest or another counted set of its innermost round. That the page is woken each second, and plays the beep in time, is only tested. | signals.stet, unroll.stet |
| The timer's clock asks for no beep while the sound is off. | player.stet |
| The catalog takes an edit only if it still has the version of the workout that was edited, and it loses no other card. That the page gives it the right version, and that the browser keeps the result, are only tested. | catalog.stet |
| An outline comes back unchanged from the form in which it's saved. Writing that form as text, and reading it back, are only tested. | saved_block.stet |

The next two are proved only for a workout that has something left however it's trimmed, such as one with a protected set.

| Rule | Where |
|-|-|
| If trimming the lower priorities to their minimums is enough to fit the session, then it isn't refused, and the blocks of higher priority keep their rounds. Such a block may still be done less often, or not at all, if a block around it is trimmed. A priority passes down any number of levels. | priorities.stet, shorten.stet, offer.stet |
| A workout is refused only if it's too long with every block at its minimum, and the refusal names no more than that takes. | shorten.stet, offer.stet |

The proofs don't show that shortening ends, how long it takes, or that it cuts no more than it needs to.

## What's only tested

- **Timing.** Generated outlines are compared, step by step, with a second timing that's written another way (model.tests). That checks that a pair is done on both sides, and whose turn it is in an alternating block, on each side. It also checks that a round which runs over is listed only once, with the right name and number.
- **Cuts.** Tests check that cuts are spread among equals, that spare time goes to the higher priority first, and that no round or cycle is left out that would still fit. In a workout with an interval, they check that no block stays cut if it could have more rounds in no more time. They also check which blocks are shown as left out, and the order of the names that are no longer done.
- **Refusals.** Small generated outlines are compared with every version that they allow, to check that a refusal names the very shortest where no block alternates. Tests also check that the session which a refusal suggests is then accepted, and the priorities and refusals of a workout in which everything may be left out.
- **Editing and saving.** Tests cover the edits, the other limits, files and the rest of saving, including two tabs, the warnings, the exact text of a saved card, and a catalog from before there were intervals or sides that switch. In Chromium, they try Undo's keys from each kind of place on the page, and check that a click or a tap after typing does what it would after Enter.
- **What the page shows.** The page tests read back its figures and lists, and compare them with answers worked out by hand. That includes the example above, the rounds that the dial and the sequence give for each set, which rests are called waits, and the timer's round, time left and sets. They also check that it fits a phone, and the rules under "What stays readable".
- **What the timer asks for.** The page tests check that it asks for each beep at the right second, and for none while it's paused or closed, and that it asks for the screen to stay on only while it runs.
- **The sound and the screen.** A page test can't observe either, so test/timer.mjs runs the built page in Chromium. It checks that the countdown's and the next step's tones reach the audio output at the right seconds and pitches, and that a wake lock is held while the timer runs and let go afterward. It also checks that the beeps return after the sound is suspended or closed, with silent presses, and that a beep which was missed meanwhile isn't played late.
- **A hidden tab.** The same script acts out a browser that slows or freezes the page, and checks that a hidden tab gives every beep, and that none is late however the page and its sound are held up. In slow/hidden_tab.mjs, Chromium really does hide and freeze it.

Nothing checks that a speaker really sounds or a screen really stays lit, or what any browser but Chromium does. A browser that insists on a press is only acted out.

## Working on it

The first command here proves the claims, and the second runs the tests, which need Chromium. The third takes ten minutes, so run it only when the timer or its scripts have changed.

    stet prove
    stet test --scripts
    stet build && SITE=site/tmp/site slow/hidden_tab.mjs

The code is in site/src. Start with outline.stet, and then read the top of timeline.stet, which says how the types for a set and a round relate.

- **The sequence** is made from an outline by context, unroll, rests and timeline. totals adds it up, overruns lists the rounds that run over, and digest, rings and words turn it into tags, arcs and text. None of these has state or views.
- **Shortening** starts at offer, which answers the dialog. shorten runs the search, whose stages are in cutting and refilling. The search turns knobs, one for each block that may lose rounds, and trim decides what a block may keep. losses names what's dropped.
- **The proofs** compare that code with efforts and breaks, which give an outline's sets and rests as formulas, and with priorities. Don't merge those, or model.tests, with the code that they check. balance, protection and laps are lemmas.
- **The catalog** is defined in catalog, and shelf keeps it in the browser. saved_block is the form in which a block is saved, so a new setting goes there as well as in outline. limits checks an outline's size, filing copies, deletes and downloads cards, and samples and movements have the workouts and exercises that come with the page.
- **Editing** keeps the selection and Undo in editing, and edits rearranges an outline. inheritance tells the settings what a block gets from those around it. undo_keys hears Undo's keys anywhere on the page, and presses keeps a click on its control when saving moves that.
- **The timer** is player. stopwatch keeps its time, ticks wakes it, signals picks its beeps, and clocked finds its round on the clock. It beeps and keeps the screen on through the port in device, behind which are sound and wake_lock.
- **The views** start at app, which shows cards or workout. Most have their styles beside them.
- **The tests** are in .tests files beside the code. helpers and cases build outlines for them, and pages has the steps that the page tests share. The timer's scripts are in test/ and slow/, and share chromium.mjs and page_helpers.js.

The page uses Stet's look, tree_view, data_table, undo, uploads, icons, dialog, toasts, menus, tooltips, shortcuts and combobox. It leaves these parts, for these reasons:

- MultiSelect, since all nine muscle groups fit as toggles that take one tap.
- dialog.Sheet for a block's settings on a phone, since it's modal and the outline has to stay usable.
- data_table for the muscle groups, which are a bar chart, for the rounds that run over, which are sentences, and its cards on a phone, which would give each step five lines.
- sortable, since tree_view's own dragging handles nesting.
- diff_view, since a shorter version differs only in counts, which a row of bars shows better.
- tabs, panes and zoomable, since the outline, its settings and the whole dial fit side by side.
