# Reviews

## 2027-01-08, after "Let an aircraft run late"

**No bug found.**

### What was tried

All of it was on the built page in Chromium, with no other browser, real phone or screen reader.

- 2,720 random steps by mouse and keyboard, at three widths: delays, moves in both lists, Undo, Start over, limits, the answer, the form and other traffic. After each, the rows, figures, cards, verdict, answer and chart were compared with a separate model that tries all 40,320 orders. The traffic had ties, times at 0:00 and near 20:00, and names such as `valueOf`, `007` and `NaN`. Nothing differed.
- Delays by taps, by a resting finger, beside a second finger, straight after a drag, with a row or card lifted, and across Back and Forward.
- Up to 40 delays in a row at 20 widths from 320 to 1366. With the form closed, the button never moved and the page never scrolled sideways.
- 28 odd links, such as broken encodings, huge numbers and a value of 15,000 letters, and 16 entries at the edges of the form's rules.
- The widest names with a last landing at 39:00, read from pictures at 320 and 720 wide.
- Eight identical flights at limit 7 with the answer shown. A delay took about a quarter of a second.

### For the owner to decide

These follow README.md or the ticket, or break neither, but could hurt a reader. The worst is first.

1. **The verdict blames the reader for a delay.** On Morning rush, press Condor's "+0:30" twice and move nobody. The verdict is "Promise broken. You’ve moved Condor too far." The essay invites just this, and doesn't say that a delay can change whose turn it is.
2. **One press loses traffic that was typed in.** Write flights in the form, and press "Deal new traffic". Undo is disabled and Back leaves the page, so only a link that was copied earlier brings them back. The "Try" buttons start afresh in the same way.
3. **A dimmed "+0:30" reorders the rows.** On Morning rush, click Condor's handle, and then Pipit's dimmed button. Nobody is delayed, and Condor drops to fourth. It's the same after lifting by Space, or by a tap. Undo takes it back.
4. **Undo can discard what's being typed.** Delay Finch, open the form, change a name, and press Undo. The form and the name go without warning. The ticket asks that only of a delay.
5. **"Best" can be a poor trade.** At `?traffic=4276&limit=6`, the best order saves 0:10, sets Swan back by 7:10, and adds 0:30 to the total waiting.
6. **With much of the form in view, a delay moves its own button.** At 1200 by 900, open the form, scroll until Wren's row is at the bottom of the window, and click its "+0:30" twice. The form closes and the rows jump up by 478 pixels, so the second click misses. No second click that was tried hit another button.
7. **The last Undo drops the keyboard's focus,** as its button is disabled. In Chromium, Tab still goes on from there.
