# Reviews

## 2027-01-08, after "Let an aircraft run late"

**No bug found.**

### What was tried

All of it was on the built page in Chromium, with no other browser, real phone or screen reader.

- 2,720 random steps by mouse and keyboard, at three widths: delays, moves in both lists, Undo, Start over, limits, the answer, the form and other traffic. After each, the rows, figures, cards, verdict, answer and chart were compared with a separate model that tries all 40,320 orders. The traffic had ties, times at 0:00 and near 20:00, and names such as `valueOf`, `007` and `NaN`. Nothing differed.
- Delays by taps, by a resting finger, beside a second finger, straight after a drag, with a row or card lifted, and across Back and Forward.
- Up to 40 delays in a row at 20 widths from 320 to 1366. With the form closed, the button never moved and the page never scrolled sideways.
- 28 odd links, such as broken encodings, huge numbers and a value of 15,000 letters, and 16 entries at the edges of the form's rules.
- The widest names with a last landing at 39:00, read from pictures at 320 and 720 wide.
- Eight identical flights at limit 7 with the answer shown. A delay took about a quarter of a second.

### For the owner to decide

These follow README.md or the ticket, or break neither, but could hurt a reader. The worst is first.

1. **The verdict blames the reader for a delay.** On Morning rush, press Condor's "+0:30" twice and move nobody. The verdict is "Promise broken. You’ve moved Condor too far." The essay invites just this, and doesn't say that a delay can change whose turn it is.
2. **One press loses traffic that was typed in.** Write flights in the form, and press "Deal new traffic". Undo is disabled and Back leaves the page, so only a link that was copied earlier brings them back. The "Try" buttons start afresh in the same way.
3. **A dimmed "+0:30" reorders the rows.** On Morning rush, click Condor's handle, and then Pipit's dimmed button. Nobody is delayed, and Condor drops to fourth. It's the same after lifting by Space, or by a tap. Undo takes it back.
4. **Undo can discard what's being typed.** Delay Finch, open the form, change a name, and press Undo. The form and the name go without warning. The ticket asks that only of a delay.
5. **"Best" can be a poor trade.** At `?traffic=4276&limit=6`, the best order saves 0:10, sets Swan back by 7:10, and adds 0:30 to the total waiting.
6. **With much of the form in view, a delay moves its own button.** At 1200 by 900, open the form, scroll until Wren's row is at the bottom of the window, and click its "+0:30" twice. The form closes and the rows jump up by 478 pixels, so the second click misses. No second click that was tried hit another button.
7. **The last Undo drops the keyboard's focus,** as its button is disabled. In Chromium, Tab still goes on from there.

## 2027-01-08, a second look, where the first didn't

**One bug found.** It gives no wrong figure, and loses no work.

### The bug

**With a row left lifted, a click elsewhere sends the page and the focus back to that row.**

- **Input.** Open Morning rush at 1366 by 700. Click the handle of Condor's row once, which lifts it. Scroll down to "Nobody moves too far", and click the limit 3.
- **Right answer.** The limit becomes 3, the page stays where it is, and the "3" has the focus, as when no row is lifted. README.md says that "a change moves neither the scroll nor the focus".
- **What it did.** The limit became 3, but the page scrolled 1,200 pixels up to the timeline, and the focus went to "Move Condor".

The same was seen in these ways:

- Click the race's "Play" in place of the limit. The page goes up by 1,840 pixels, and the race runs out of sight. A click on the essay's plain text sends it back too.
- Lift the row by Space, or lift a card. At 390 by 700, tap the handle and then the limit.
- Open the form, click Condor's handle, click the eighth name, and type "ab". The field doesn't get the focus, and still says "Raven". Enter then lifts Condor again.

### What was tried

All of it was on the built page in Chromium, with no other browser, real phone or screen reader. Nothing else was wrong, apart from the points for the owner below.

- The race, on 70 deals and 30 sets of custom flights, at six moments each. Every lane's count, names and aircraft past the threshold matched a separate model. Also pausing, replaying, the slider, and a delay or Undo at its end, or a new limit or traffic while it plays.
- All 16 pairs of the wake table and their swaps, and sorting the answer's table by each column, with delays while it's sorted.
- What the essay says: the orders that each limit allows, and the exercises on Flying club and Quiet night. Two places bought most of the saving in 62 of the 70 deals.
- 144 drags by finger, of rows and of cards, at six widths from 320 to 1024, half of them ending on a boundary. None flickered, and each drop gave what was shown while it was held.
- Undo, Start over, a limit, the answer, copying and other traffic, each pressed while a row or card was lifted.
- The real clipboard, a reload, leaving and coming back with the form open, and Undo after 1,100 moves, which took back 1,000.
- The Tab order, the names and announcements given to a screen reader, dark mode, print styles, large text and short windows.

### For the owner to decide

The first review's seven points are still open. These are new.

8. **A row held at the window's edge scrolls the page far past its list.** At 390 by 664, press "Skip to the runway", which leaves the last row below the window. Drag Condor to the bottom edge and hold it for two seconds. It drops in last place, rightly, but the timeline is by then about 900 pixels above the window.
9. **Notices can cover a zoomed page, and can't be closed.** At 320 by 180, which is a small laptop at 400%, one notice takes 109 pixels of the height, wherever the page is scrolled. The three of `?traffic=77.&order=1&limit=9` take 169.
10. **Large text doesn't fit a phone.** At 390 wide with the browser's text at 24 pixels, the timeline's axis labels run together, and the page is 49 pixels too wide. At 20 pixels the page fits.
