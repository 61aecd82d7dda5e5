# Who Lands First

An interactive classroom essay on why the order of arrivals matters. Small aircraft need long gaps behind large ones, so first come, first served leaves a runway standing empty. A better order wins that time back, and often somebody pays for it. The gaps and the flights are invented, and aren't for operational use.

It's a page with no server, written in Stet. Stet's pages are experimental, and this one has been tried only in Chromium.

    stet run --watch     # serves it on port 8080, and needs Node 22.15 or later
    stet prove           # proves the claims
    stet test --scripts  # runs the tests, some of them in Chromium
    stet release         # writes the site to site/dist, to be served from any folder

## Using it

1. Pick a pair from the wake table, and swap them.
2. Drag the eight rows of the timeline with a mouse, a finger, or Space and the arrow keys. The times and totals change as you drag. Press a row's "+0:30" to let that aircraft run late.
3. Limit how many places anyone may move, try to find the best order, and then reveal it to see who gains and who waits. While you hold a card, the cards and the verdict show what dropping it would give.
4. Race the orders side by side, and compare what each limit saves with what it costs.
5. Try other traffic, or write your own with "Edit this traffic". New traffic resets your order and Undo, hides the answer and keeps the limit. Back returns what you had.
6. Hand in your order with "Copy my answer", or set the traffic and the limit for a class with "Copy the exercise".

### Lifting a row or card

A click or tap on its handle lifts it, as Space does, and a click on the list then places it. You can scroll meanwhile. A click or tap outside the list puts it back, and otherwise does just what it would with nothing lifted, to the scroll and the focus too. Escape, and a drop by the keys, go back to the row.

While a row is lifted, the "+0:30" buttons are dimmed. A press on one moves nobody and delays nobody, and **the row stays lifted,** with the focus, so a second press does no harm either. A click elsewhere on a row places the lifted one there, and a drag may end over a button.

Dragging a row or card to the top or bottom edge of the window scrolls until that end of its list is in view, clear of any notices, and then stops. You can still scroll by hand.

### Running late

A delay makes one aircraft ready 30 seconds later. If two are then ready together, the one that came first still does. The same aircraft land in the same sequence, the limit stays, and the answer stays shown or hidden. The title becomes "Custom traffic", and everything is worked out for the new ready times, first come, first served included. A delay clears a link's notices and discards an open form.

Undo takes back delays and moves alike, latest first, and brings back the traffic with its title. "Start over" resets only the order.

**No delay goes past 20:00,** since a link can't hold a later time, and the address has to reopen what's on the page. Once an aircraft is ready after 19:30, its button is dimmed and changes nothing, and a line under the timeline says why.

### Writing traffic

Each of the eight flights has a name of 1 to 7 letters (A to Z) or digits, one of the four weights, and a ready time from 0:00 to 20:00, written m:ss or mm:ss. No two names may match, even ignoring capitals. Spaces around names and times are dropped. First come, first served goes by ready time, and a tie goes to the higher row. If any field is wrong, nothing is applied. If the flights are those already shown, the form only closes.

### Links

The address always reopens the flights, order and limit on the page, with the answer hidden and Undo empty. Every change rewrites it. It has three parts, as in `?traffic=club&order=21345678&limit=2`.

| Part | Its value | If it's missing or empty |
|-|-|-|
| `traffic` | `morning`, `club` or `night` in any capitals, a deal from 1 to 9999, or eight flights joined by "-". A flight is name.weight.seconds, as in `BAW12.H.30`, under the form's rules | Morning rush |
| `order` | The landing order, as each aircraft's place under first come, first served: the digits 1 to 8, once each | First come, first served |
| `limit` | One digit, 0 to 7 | 1 |

Keys are read in any capitals, the first of a repeated key counts, and other keys are ignored. Each part is judged alone. One that can't be used opens as if it were missing, under a notice that quotes it. It stays in the address, with its notice, until you set that part or choose any traffic, but is never in a link that the page copies.

### Back and Forward

Changing the traffic by "Try", "Deal new traffic" or "Use this traffic" adds one step to Back. Back then reopens the flights, order and limit from just before that press, with the answer hidden and Undo empty, and Forward returns. Choosing the traffic that's already shown adds no step. Nor do moves, delays, limits, Undo or "Start over".

## What's proved

These hold for any eight flights, custom traffic included, and any limit. The first four hold for your order, the revealed order, and first come, first served alike.

- Every aircraft lands exactly once.
- None lands before it could arrive.
- Each keeps the table's gap behind every earlier aircraft, and not just the last. No two land less than a minute apart, and a Light is at least three minutes behind any Heavy or Super ahead of it.
- In a given order, nobody waits longer than those rules demand.
- The revealed order moves nobody further than the limit, forward or back.
- It never finishes later than first come, first served. Indeed, no schedule that keeps these rules and the limit finishes sooner.
- Of the orders within the limit that finish as soon, it has the smallest worst setback, and then the least total waiting. If it finishes no sooner than first come, first served, it sets nobody back. A looser limit never makes it slower.
- Moving an aircraft puts it in the place asked for, and leaves the others in their order.

The figures:

- Each aircraft's wait, its move, and its gain or loss against first come, first served are right. So are the total waiting and the worst setback.
- The lists of who lands sooner, who waits longer and who is worst off have exactly those aircraft, once each.
- The chart's saving and setback for a limit are those of the order that's revealed at that limit. A limit of 0 has neither.
- Every second before the last landing is counted once, as landing, lost to wake or idle. In a second that's lost to wake, the next aircraft is ready and is still inside somebody's gap. In an idle one, it isn't ready.
- The last landing is at 7:00 plus the time lost to wake plus the idle time.
- The wake behind an aircraft is as long as its gap to the next one. If it's also the last wake to clear for an aircraft further back, it's as long as the longest of those gaps. Every second that's lost to wake lies under one of these wakes.

Whatever the reader does:

- All landing times are for the traffic now chosen, and the best order is for the limit now chosen.
- Choosing new traffic resets the order, empties Undo, hides the answer and keeps the limit. A change to the order, the limit or whether the answer shows leaves the other two alone.
- A new deal never has the number of the one that it replaces.
- For your order, or any that a held card could give, the verdict is "Promise broken" exactly when somebody is further from their turn than the limit, and it lists exactly those aircraft. It's "As fast as it gets" exactly when the limit is kept and no schedule within it finishes sooner.

Delays:

- A delay makes that one aircraft ready 30 seconds later, and changes no other flight. The same aircraft land in the same sequence, the limit stays, and so does whether the answer shows. The traffic becomes custom, and a link's notices are cleared.
- Of any two that are then ready together, the one that came first just before the delay still does.
- Any aircraft in any traffic can be delayed, unless it would be ready after 20:00. Then nothing changes.
- In your order, a delay lands nobody sooner, and nobody more than 30 seconds later.
- Undo straight after a delay or a move gives back exactly the traffic, with its title, and the order from before it. Undo never changes the limit, or whether the answer shows. Going further back is only tested.

Custom traffic and links:

- Eight flights are accepted exactly when their names and ready times keep the rules under "Writing traffic". They're then the same flights, by ready time, with a tie going to the higher row.
- The form is refused exactly when some field has a problem to show. Turning what's typed into flights, such as 2:07 into 127 seconds, is only tested.
- The link that's written for the page reads back as exactly its traffic, order and limit, with any parts that couldn't be used. Putting it in the address after each change is only tested.
- Each usable part of a link opens with no notice, whatever the other two are. An unusable part gives its default, and a notice unless it's empty. For links that the page didn't write, two things are only tested: finding the parts, as when a key is repeated or in other capitals, and which spellings of custom flights are read.
- A part has a notice only while its value can't be used and its default is in force. Setting the order or the limit clears just that part's notice, and choosing traffic clears them all.
- Going Back or Forward to a link gives exactly what it holds, and if that's other traffic, the answer is hidden and Undo is empty. Noticing Back and Forward is only tested. So are which changes add a step, and starting afresh where the traffic is the same.

**Where the proofs stop.** They cover the values that site/src/rules/ works out. Passing a click or a drag to those rules is only tested, and that includes finding which aircraft and which place it means. So is turning their answers into words and drawings, such as the verdicts and the notices.

The search is proved to end. It can't panic unless it runs out of stack, and nor can moving an aircraft, or working out a schedule, its figures or the verdict. Elsewhere, as in dealing traffic, Undo and the views, it's only tested that nothing panics, and the claims cover calls that return. That traffic has eight flights, in order of arrival, is checked when it's made.

## What's only tested

- The numbers in the wake table.
- That a link opens the flights that it always has. Tests spell out the three named kinds of traffic and three deals, and hold a hash of all 9,999 deals.
- That the page shows what its address holds, with the notices, even after Back or Forward, and that a change moves neither the scroll nor the focus.
- That Back and Forward give what you had at each change of traffic. They're compared with a plain list of pages, on generated steps of every kind.
- That a press outside a list does the same with a row or card lifted as without. A test tries each kind of control both ways, and compares the scroll, the focus, the address and the figures.
- That a drag to the window's edge scrolls to the end of its list and no further, for rows and cards, by mouse and finger. test/holding.mjs checks in real time that no frame shows it further.
- The words of a broken promise. They're compared with the timeline's own ready times, after generated moves, delays and links.
- The form's words and focus, and that flights which are already shown only close it.
- The copied links. test/links.mjs drives Chromium itself to refuse the clipboard, serve the site from a folder, change the address 300 times in a burst, and delay everyone as far as they'll go.
- That the widest names and the longest times can be read in every figure, from 320 to 1200 pixels wide. It's proved that a timeline's names are given the room that they ask for, but only tested that this is enough.
- How many orders a limit allows, and that nobody is moved when moving gains nothing at all.
- Several Undos in a row. They're compared with a plain list, on generated moves and delays. Undo keeps the last 1,000 steps.
- That a row's button delays its own aircraft by mouse, finger and keyboard, lifts nothing, keeps the focus and discards the form, and that a dimmed one changes nothing.
- What the page draws and does, including that a held row or card shows what a drop gives, and changes nothing until then. Page tests read back its figures, lists and colors, measure its drawings against their axes, check that no timeline's labels overlap, and try dragging, Undo, interrupted gestures and small screens.
- That high contrast (forced colors), light or dark, hides nothing, and that the chosen limit and pair are plain to see. Stet's page tests can't turn that mode on, so test/high-contrast.mjs drives Chromium itself and reads the pixels.

The search is also compared with a slow model that tries every order.

## Decisions where the brief is silent

- **Best** means that the last aircraft lands soonest. Ties go to the smallest worst setback, and then to the least total waiting. So any saving outweighs any setback: at `?traffic=4276` and a limit of 6, the best order saves 0:10 and sets somebody back by 7:10.
- **Fairness** is measured by the worst setback, which is the most that any one aircraft lands later than under first come, first served.
- **Lost to wake** is time when the runway is clear, a minute after a landing, and the next aircraft is ready but held. Time before it's ready is **idle**, which includes any before the first landing.
- The limit binds the revealed order. The reader may break it, and is told who is too far from their turn, in the same words whether a move, a delay or a link led to it.
- In a tie after a delay, the one that **came first** is the one that was first just before that press. An aircraft that has already fallen behind another doesn't get its turn back when they draw level.
- The limit counts places from first come, first served at the new ready times. So a delay can turn the verdict to "Promise broken", though the reader has moved nobody.
- Taking back a delay discards an open form too, and doesn't bring back the notices.
- A lifted row or card is also put back when the order or the traffic changes under it, as at a drop in the other list, or at Back.
- The notices for a mistyped link stay at the top of the window, since a link may open at a figure, as in `?traffic=77.#race`. The 30 characters that they quote are Unicode code points.
- The first of a repeated key counts whatever its capitals, so `?Traffic=night&traffic=club` opens Quiet night. While only `traffic` was read, it opened Flying club. Only a link that repeats the key in other capitals can open other flights than it did.
- A change writes just the three parts, so it drops other keys and a `#figure`. Opening a link doesn't rewrite it.
- Back or Forward to another order or limit of the same traffic, within one load of the page, keeps Undo and the answer. Across a delay the traffic differs, so they start afresh. They also start afresh at any address from which you changed the traffic since the page was loaded, even if delays have made the flights the same again.
- Back also returns to where the page was scrolled at that press, as it does after a link. It doesn't bring back a form that was never used.
- "Try Morning rush" is a change of traffic whenever the title is another, even if custom flights match its own. It starts afresh, so it adds a step.
- In a link, custom flights may have spaces around names and seconds, and leading zeros, as in the form.
- Of two names that match, the form marks the lower. Once it's been refused, its marks follow the typing.
- "Copied", or the link to copy by hand, goes when the traffic, the order or the limit changes.
- In high contrast, the opening and the figures keep their own colors, words and buttons included. The essay between them takes the reader's.

## The code

- site/src/rules/ has the rules and their claims, with no state or views. Start at schedule.stet, search.stet, puzzle.stet, delay.stet and link.stet.
- site/src/lesson.stet keeps the reader's `Puzzle` in step with the address, and site/src/app.stet has the essay.
- site/src/views/ has the figures, with their styles and page tests beside them.
- site/src/views/lineup/lineup.stet wraps extra/sortable's list, which has no setting for when it scrolls or takes the focus. It relies on how that list behaves in the browser, so watch the tests beside it after a change of toolchain.
- test/ has the scripts that try high contrast, links and a held row.
- proofs/found/ is written by `stet prove`, to save it a long search.

It uses Stet's look and icons, extra/sortable for both lists that can be dragged, extra/data_table for both tables, and extra/undo. It leaves out widgets/tabs for the limit, which sets several figures and not one panel. It leaves out tooltips and toasts too, since a class that's watching a projector needs the numbers, verdicts and notices to stay in view. The traffic form isn't in widgets/dialog, so that the timeline and other traffic stay in reach, and isn't extra/data_table's grid, which checks one edit at a time and can't leave several wrong fields as they were typed.
