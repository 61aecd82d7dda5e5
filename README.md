# Who Lands First

This is an interactive classroom essay on why the order of arrivals matters. Small aircraft need long gaps behind large ones, so first come, first served leaves a runway standing empty. A better order wins that time back, and often somebody pays for it. The reader reorders eight arrivals, limits how far anyone may move, and then sees the best order within that limit. The gaps and the flights are invented, and aren't for operational use.

## Try it

The page is written in Stet, and has no server of its own. You need Node 22.15 or later to run it.

    stet run --watch

1. Open <http://127.0.0.1:8080/?traffic=morning&limit=2>, and press "Skip to the runway". Last landing is 13:00.
2. Drag Condor's row down two places, to just below Finch. Last landing becomes 11:00, and Worst setback is 2:10, for Condor. The address now ends `?traffic=morning&order=23145678&limit=2`.
3. Further down, press "Reveal the best order". Its Last landing is 9:20, and its Worst setback is 1:20.

You can also swap pairs in the wake table, race the orders, compare the limits on a chart, delay an aircraft, or write your own traffic. `stet prove` proves the claims, and `stet test --scripts` runs the tests, some of them in Chromium. `stet release` writes the site to site/dist, which can be served from any folder.

## What's proved, and what's only tested

It's proved, for any eight flights and any limit, that every aircraft lands once, after it could arrive and clear of every wake, and that the revealed order is the fastest within the limit. The arithmetic behind the figures is proved too, and so is much of what a move, a delay or a link does.

The proofs cover only the values that site/src/rules/ works out. Passing a click or a drag to those rules is only tested, including which aircraft and place it means. So is turning their answers into words and drawings, and all that involves the browser, such as the address bar, the scroll and the focus. The tests also compare the search, Undo and Back with plain models.

The search is proved to end. It can't panic unless it runs out of stack, and nor can moving an aircraft, or working out a schedule, its figures or the verdict. Elsewhere, as in dealing traffic, Undo and the views, it's only tested that nothing panics, and the claims cover calls that return.

## The exact rules

### Landing

**Proved** of your order, the revealed order, and first come, first served alike:

- Every aircraft lands exactly once, and never before it could arrive.
- Each keeps the table's gap behind every earlier aircraft, and not just the last. No two land less than a minute apart, and a Light is at least three minutes behind any Heavy or Super ahead of it.
- Nobody waits longer than those rules demand, and all times are for the traffic now chosen.

**Only tested:** the wake table has the right numbers. That traffic has eight flights, in order of arrival, is checked whenever it's made.

### The figures

Time is *lost to wake* when the runway is clear, a minute after a landing, and the next aircraft is ready but still inside somebody's gap. Time before it's ready is *idle*, including any before the first landing. The *worst setback* measures fairness, and is the most that any aircraft lands later than under first come, first served.

**Proved:**

- Each aircraft's wait, move, and gain or loss are right, and so are the total waiting and the worst setback.
- The lists of who lands sooner, waits longer and is worst off have exactly those aircraft, once each.
- Every second before the last landing counts once, as landing, lost to wake or idle. So the last landing is at 7:00 plus the other two.
- An aircraft's wake is as long as its gap to the next one. If it's also the last wake to clear for an aircraft further back, it's the longest of those gaps. Every second lost to wake lies under one of these wakes.
- A timeline's names get the room that they ask for.

**Only tested:**

- Drawings match their axes, and no timeline's labels overlap. The widest names and longest times can be read in every figure, from 320 to 1200 pixels wide.
- High contrast, light or dark, hides nothing, and the chosen limit and pair are plain to see. The opening and the figures keep their own colors, words and buttons included, while the essay takes the reader's.

### The limit and the best order

The limit counts places, forward or back, from first come, first served at the present ready times. It binds the revealed order, but you may break it, and so may a delay.

**Proved:**

- The revealed order keeps the limit now chosen, and no schedule within that limit finishes sooner. So it never finishes later than first come, first served, and a looser limit never makes it slower.
- Ties go to the smallest worst setback, and then to the least total waiting. If it saves no time, it sets nobody back.
- The chart's saving and setback for each limit are those of the order revealed at that limit. A limit of 0 has neither.
- The verdict on your order, or any that a held card could give, is "Promise broken" exactly when somebody is beyond the limit, and lists exactly those aircraft. It's "As fast as it gets" exactly when the limit is kept and nothing within it finishes sooner.
- Changing the order, the limit or whether the answer shows leaves the other two alone.

**Only tested:**

- Any saving outweighs any setback, so at `?traffic=4276&limit=6` the best order saves 0:10 and sets Swan back by 7:10.
- Nobody is moved when moving gains nothing at all, and the page rightly counts the orders that a limit allows.
- A broken promise has the same words whether a move, a delay or a link led to it.

### Moving a row or card

**Proved:** a move puts the aircraft in the place asked for, and leaves the others in their order.

**Only tested:**

- You can drag with a mouse or a finger, or use Space and the arrow keys. A click or tap on a handle also lifts the row, and one on the list then places it. You can scroll meanwhile.
- While a row or card is held, its figure shows what a drop would give, and nothing changes until then.
- Escape, and a drop by the keys, take the page back to the row. A click or tap outside the list puts the row back, and otherwise does just what it would with nothing lifted, to the scroll and the focus too.
- A lifted row is also put back when the order or the traffic changes under it, as at Back or a drop in the other list.
- While a row is lifted, the "+0:30" buttons are dimmed. A press on one moves and delays nobody, and the row stays lifted, with the focus. A drag may still end over one.
- Dragging to the window's top or bottom edge scrolls until that end of the list is in view, clear of any notices, and then stops. You can still scroll by hand.

### Delays

**Proved:**

- A delay makes one aircraft ready 30 seconds later, changes no other flight, and makes the traffic "Custom traffic". The landing sequence and the limit stay, and the answer stays shown or hidden.
- Of two that are then ready together, the one that came first just before that delay still does. So one that has fallen behind doesn't get its turn back by drawing level.
- In your order, a delay lands nobody sooner, and nobody more than 30 seconds later.
- Any aircraft can be delayed unless it would be ready after 20:00, which a link couldn't hold. Then nothing changes.

**Only tested:**

- A row's "+0:30" delays its own aircraft by mouse, finger or keyboard, lifts nothing, and keeps the focus.
- Once an aircraft is ready after 19:30, its button is dimmed, and a line under the timeline says why.

### Undo

**Proved:** straight after a move or a delay, Undo gives back exactly the earlier order and traffic, with its title. It never changes the limit, or whether the answer shows.

**Only tested:** it goes on back through moves and delays alike, latest first, for the last 1,000 steps. "Start over" resets only the order.

### Choosing and writing traffic

"Try", "Deal new traffic" and "Use this traffic" each choose traffic. Written flights are *new* only if they differ from those shown. Other traffic is new whenever its title differs, even if custom flights match it.

**Proved:**

- New traffic resets the order, empties Undo, hides the answer and keeps the limit.
- A new deal never has the number of the one that it replaces.
- Eight flights are accepted exactly when each has a name of 1 to 7 letters (A to Z) or digits and a ready time from 0:00 to 20:00, and no two names match, even ignoring capitals. They're then put in order of ready time, and a tie goes to the higher row.
- The form is refused exactly when some field has a problem to show.

**Only tested:**

- Each flight has one of the four weights. Times are read as m:ss or mm:ss, so 2:07 is 127 seconds, and spaces around names and times are dropped.
- If any field is wrong, nothing is applied, and the first gets the focus. From then on, the marks follow the typing. Of two names that match, the lower is marked.
- If the flights aren't new, the form only closes.
- An open form is discarded whenever the traffic changes, as it does at a delay or at the Undo of one.

### Links

An address has three parts, as in `?traffic=club&order=21345678&limit=2`.

| Part | Its value | If it's missing or empty |
|-|-|-|
| `traffic` | `morning`, `club` or `night` in any capitals, a deal from 1 to 9999, or eight flights joined by "-". A flight is name.weight.seconds, as in `BAW12.H.30`, under the form's rules | Morning rush |
| `order` | The landing order, as each aircraft's place under first come, first served: the digits 1 to 8, once each | First come, first served |
| `limit` | One digit, 0 to 7 | 1 |

**Proved:**

- The link that's written for the page reads back as exactly its traffic, order and limit, along with any parts that couldn't be used.
- Each usable part opens with no notice, whatever the other two are. An unusable part gives its default, and a notice unless it's empty.
- A part has a notice only while its value can't be used and its default is in force. Setting the order or the limit clears just that part's notice. A delay clears them all, and so does choosing any traffic, except written flights that aren't new.

**Only tested:**

- The address always reopens the flights, order and limit on the page, with the answer hidden and Undo empty. Opening a link doesn't rewrite it.
- Setting the traffic, the order or the limit rewrites the address, which moves neither the scroll nor the focus. Just the three parts are written, so other keys and a `#figure` are dropped.
- Keys are read in any capitals, the first of a repeated key counts whatever its capitals, and other keys are ignored. Custom flights are read as the table says, and may have leading zeros, and spaces around names and seconds.
- Each name and each of the 9,999 deals always opens the same flights.
- A notice quotes up to 30 Unicode code points of the value, which stays in the address as long as the notice does. Notices stay at the top of the window, since a link may open at a figure. Undo doesn't bring them back.
- "Copy my answer" copies all three parts, and "Copy the exercise" leaves out the order. Neither copies an unusable value. "Copied", or the link to copy by hand if the clipboard refuses, goes when the traffic, the order or the limit changes.

### Back and Forward

**Proved:** going to a link gives exactly what it holds. If that's other traffic, as it is across a delay, the page starts *afresh*, with the answer hidden and Undo empty.

**Only tested:**

- The page notices Back and Forward, and shows what the address then holds, with its notices.
- New traffic adds one step to Back, and nothing else does. Back reopens the flights, order and limit from just before that press, scrolled to where the page was, and Forward returns. A form that was never used doesn't come back.
- The page also starts afresh at any address from which you've chosen new traffic since it was loaded, even if delays have made the flights the same again.
- Otherwise, going to another order or limit of the same traffic, within one load of the page, keeps Undo and the answer.

## Known limits

- Stet's pages are experimental, and this one has been tried only in Chromium.
- With much of the form in view, a delay closes the form and so moves its own button, and a second click can miss.
- The last Undo drops the keyboard's focus, since it disables its own button.
- Notices can't be closed, and can cover most of a page that's zoomed to 400%.
- With the browser's text at 24 pixels, the page is too wide for a phone, and the timeline's axis labels run together.

## The code

- site/src/rules/ has the rules and their claims, with no state or views. Start at schedule.stet, search.stet, puzzle.stet, delay.stet and link.stet. Spec functions, the numbers in claims and the tests' plain models are kept apart from the code that they check, on purpose.
- site/src/lesson.stet keeps the reader's `Puzzle` in step with the address, and site/src/app.stet has the essay.
- site/src/views/ has the figures and their styles. Its folder lineup/ has the list that the rows and the cards share, with a file for each workaround of extra/sortable. Watch that folder's tests after a change of toolchain.
- proofs/found/ is written by `stet prove`, to save it a long search.

A test goes beside the file that it's about, with these exceptions.

| A test of | Goes in |
|-|-|
| A lifted row or card | site/src/views/lineup/ |
| Back and Forward | site/src/back.tests |
| The address | site/src/address.tests |
| Several figures at once | site/src/app.tests |
| What needs Chromium driven directly: high contrast, the clipboard, bursts of clicks, or real time | test/ |

Page tests read the page with views/helpers.tests, and work it with views/gestures.tests. The generated walks take their steps from steps.tests.

The page uses Stet's look and icons, extra/sortable, extra/data_table and extra/undo. It leaves out widgets/tabs for the limit, which sets several figures and not one panel. It leaves out tooltips and toasts, since a class that's watching a projector needs the numbers, verdicts and notices to stay in view. The traffic form isn't in widgets/dialog, so that the timeline and other traffic stay in reach. Nor is it extra/data_table's grid, which checks one edit at a time and can't leave several wrong fields as they were typed.
