# Who Lands First

An interactive classroom essay on why the order of arrivals matters. Small aircraft need long gaps behind large ones, so first come, first served leaves a runway standing empty. A better order wins that time back, and often somebody pays for it. The gaps and the flights are invented, and aren't for operational use.

It's a page with no server, written in Stet. Stet's pages are experimental, and this one has been tried only in Chromium.

    stet run --watch    # serves it on port 8080, and needs Node 22.15 or later
    stet prove          # proves the claims
    stet test           # runs the tests, some of them in Chromium
    stet release        # writes the site to site/dist, to be served from any folder

## Using it

1. Pick a pair from the wake table, and swap them.
2. Drag the eight rows of the timeline with a mouse, a finger, or Space and the arrow keys. The times and totals change as you drag.
3. Limit how many places anyone may move, try to find the best order, and then reveal it to see who gains and who waits.
4. Race the orders side by side, and compare what each limit saves with what it costs.
5. Try other traffic. The address keeps that choice, as in `?traffic=club` or `?traffic=77`, so a class can share it. A reload forgets your order and your limit.

## What's proved

These hold for any eight flights and any limit. Every landing time on the page comes from a `Schedule`, which can't be built unless it keeps the first three.

- Every aircraft lands exactly once.
- None lands before it could arrive.
- Each keeps the table's gap behind every earlier aircraft, and not just the last. No two land less than a minute apart, and a Light is at least three minutes behind any Heavy or Super ahead of it.
- In a given order, nobody waits longer than those rules demand.
- The revealed order moves nobody further than the limit, forward or back.
- It never finishes later than first come, first served. Indeed, no schedule that keeps these rules and the limit finishes sooner.
- Moving an aircraft puts it in the place asked for, and leaves the others in their order. Working out that place from a drag is only tested.

The search is proved to end. The proofs are about calls that return, so it's only tested that nothing panics.

## What's only tested

- The numbers in the wake table.
- Which of several equally fast orders is revealed. It's compared with a slow model that tries them all.
- The totals, each aircraft's gain or loss, and how many orders a limit allows.
- What the page draws and does. Page tests read back its figures and lists, measure its drawings against their axes, and try dragging, Undo, interrupted gestures and small screens.

## Decisions where the brief is silent

- **Best** means that the last aircraft lands soonest. Ties go to the smallest worst setback, and then to the least total waiting.
- **Fairness** is measured by the worst setback, which is the most that any one aircraft lands later than under first come, first served.
- **Lost to wake** is time when the runway is clear, a minute after a landing, and the next aircraft is ready but held. Time before it's ready is idle.
- The limit binds the revealed order. The reader may break it, and is told who has moved too far.

## The code

- site/src/rules/ has the rules and their claims, with no state or views. Start at schedule.stet and search.stet.
- site/src/lesson.stet has what the reader has chosen, and site/src/app.stet has the essay.
- site/src/views/ has the figures, with their styles and page tests beside them.

It uses Stet's look and icons, extra/sortable for both lists that can be dragged, extra/data_table for both tables, and extra/undo. It leaves out widgets/tabs for the limit, which sets several figures and not one panel. It leaves out tooltips and toasts too, since a class that's watching a projector needs the numbers and verdicts to stay in view.
