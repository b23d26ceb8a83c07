# Rounds Within Rounds

A page for a fitness coach. You outline a workout as blocks within blocks, with rounds, ladders, left-right pairs and alternating exercises. It unrolls into a sequence that's timed to the second, totals the work for each muscle group and the equipment changes, and trims itself to fit a shorter session.

It's written in Stet and has no server. Stet's pages are experimental, and this one has been tried only in Chromium.

    stet run --watch    # serves it at http://127.0.0.1:8080 (needs Node 22.15 or later)
    stet test           # the page tests need Chromium
    stet prove
    stet release        # writes the site to site/dist, to be served at the top of a site

## Using it

- **Open a card** in the catalog, or start a new workout. Its dial shows time clockwise: rings are rounds, rays are sets and gaps are rest.
- **Select a block** in the outline or on the dial to change it. Add exercises and blocks below the outline, and move them by dragging or with the arrow buttons. Ctrl+Z undoes an edit.
- **Shorten** asks how long the session is, shows which rounds would go, and adds the result to the catalog as a second card. That card is a copy, so later edits to the first don't reach it.
- **Start timer** leads a class through the sequence, with a countdown and beeps.
- The catalog is saved in this browser. The "More" menu prints a workout, or downloads it as a file that the catalog can open elsewhere.

## The rules

The brief has three:

1. When several nested blocks end together, only the longest of their rests is taken.
2. Shortening never removes a protected warm-up, or leaves the two sides with unequal work.
3. The stated duration equals the sum of the unrolled steps, to the second.

Where it was silent, the page does this:

- **Pace and rest.** The time for a rep and the rest after a set pass down the outline until a block sets its own. The rest after a round belongs to its block alone. A set's time is rounded up to a whole second. A workout ends with its last set, with no rest after it.
- **Ladders** add reps or seconds each round, and nested ones add up. One that goes down stops at 1.
- **A pair** does each round on the left and then on the right, on the same rung. A pair inside a pair stays on the outer one's side.
- **An alternating block** does one of its children each round, and carries on where it stopped when an outer round comes back to it. A child that's left out leaves its turn empty.
- **Shortening** changes only numbers of rounds. It takes them from "Trim first" blocks, then "Trim next" and then "Trim last", never below a block's "Keep at least", and spreads the cuts among equals. Then it gives back any round that still fits, starting with the highest priority. So a low-priority round can survive in time that a longer, more important one couldn't use. It doesn't try every combination, and never trims a workout to nothing.
- **Protection** covers everything inside a block, and the blocks around it keep their rounds too.
- **Totals.** A set counts in full for each of its muscle groups. An equipment change is a move from one piece to a different one, so neither the first pickup nor a bodyweight exercise is a change. A change adds no time, and one with no rest to make it in is pointed out.
- **Limits.** A workout has up to 120 blocks, 6 deep, and 1,000 sets. An alternating block is counted there as if it always did its largest child.

## What's proved

These hold for every outline.

| Rule | Where |
|-|-|
| The duration is the sum of the steps, and each step starts as the one before it ends. | timeline.stet |
| Between two sets there's at most one rest, and it's the longest of the exercise's own and those of the rounds that end there. Recording which rounds a set is in, and with which rests, is only tested. | rests.stet, timeline.stet |
| The left and the right do the same exercises, for the same reps and time, in the same order. That's true before and after shortening. | balance.stet |
| A shorter version has every protected set of the original, unchanged and in order. | protection.stet, shorten.stet |
| Apart from its title, a shorter version differs only in its numbers of rounds, and none is raised or goes below "Keep at least". | trim.stet, shorten.stet |

That a shorter version fits its session is checked on every call.

## What's only tested

- That the arithmetic of ladders, pace and turns is right. Generated outlines are compared, step by step, with a second timing written another way (model.tests).
- That shortening finds a version at all, follows the priorities, and leaves out no round that would still fit.
- The totals, the edits, the limits, saving and files.
- What the page shows. The page tests read back its figures and lists and compare them with answers worked out by hand, and check that it fits a phone.

The timer's beeps, and its request to keep the screen on, are neither proved nor checked by a test.

## The code

It's all in site/src.

- **The rules** have no state or views. outline has the types, context, unroll, rests and timeline make the sequence, and trim and shorten make a shorter one. efforts, balance and protection are proofs.
- **The state** is in shelf (the saved catalog), editing (the selection and Undo) and filing.
- **The views** start at app, which shows cards or workout. Each has its styles beside it.

The page uses Stet's look, tree_view, data_table, undo, uploads, icons, dialog, toasts, menus, tooltips, shortcuts and combobox. It leaves these:

- MultiSelect, since all nine muscle groups fit as toggles that take one tap.
- dialog.Sheet for a block's settings on a phone, since it's modal and the outline has to stay usable.
- data_table for the muscle groups, which are a bar chart, and its cards on a phone, which would give each step five lines.
- sortable, since tree_view's own dragging handles nesting.
- diff_view, since a shorter version differs only in counts, which a row of bars shows better.
- tabs, panes and zoomable, since the outline, its settings and the whole dial fit side by side.
