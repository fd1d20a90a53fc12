# Reviews

## 2027-01-08, of 40df023

The released page was tried in Chromium, by mouse, finger and keys. There's one bug. Nothing was found
wrong with locks, the light or the verdicts.

### Bug: a drag on a lit sign can turn the film the wrong way

- **Input.** On a touch screen of 768 by 1024, open morning 17 and light it by "Hint" and "Show me",
  which leaves the page scrolled down. Drag slowly from (88, 0) to (85, 23), in the glass's units with y
  downward. That's one step clockwise on Disc 6, which has grain 0°.
- **Right answer.** Disc 6 has 15°, since a dragged film follows the finger. The same drag gives 15°
  when the page is scrolled to the top.
- **What it did.** The glass jumped 85 pixels down under the finger, and Disc 6 turned counterclockwise
  to 165°, which was saved. Scrolled to the bottom, the jump is 137 pixels and the disc gets 150°.

Morning 12 at that size also turns backward. With a mouse at 1280 by 800, in morning 17 or 18 lit and
scrolled to the bottom, the glass jumps 50 pixels and that drag turns nothing. It wasn't seen in a
window that isn't lit, or at 360 by 640.

### For the owner to decide

- **A window that looks just like the sender's can fail.** README.md names this gap, and a new link can
  still have it. In the workshop, press Clear, add a beam of size 65, turn it clockwise six times, and
  mark (0, 0). "Send it" offers a link. In "Try it", turn the beam counterclockwise five times, to grain
  90°. It looks the same as the sender's, but patch A is "on an edge" until it's turned another 180°.
- **A link with one wrong character can open as another sign,** with no warning. One such change made a
  patch want 36–39% in place of 24–26%. A link that's cut short, or breaks a limit, is refused.
- **The title doesn't lead to the morning that's due, from the front page itself.** Open the front page,
  light morning 1, and press "Signals in the Window". It stays on morning 1, also after Back. A reload
  shows morning 2, as does Back from "Next morning".
- **The 51st link resets the oldest even while that's open in another tab.** Its window goes back to the
  start there, with nothing to undo.

### What was tried

- 1,100 random steps in two tabs, against a separate model, in six mornings and four seven-film links:
  turns, locks, the sill, reordering, hints, Undo, Redo, "Start over" and reloads. Rows, verdicts and
  174 side views all agreed, and hints then lit each sign.
- Keys behind the send dialog and during a reorder, Caps Lock, double clicks, quick taps, a right click
  during a drag, and letting go outside the glass.
- Notes with emoji, markup, Hebrew, composed Japanese and too many letters. Links with more added to
  them. A patch on the seam of the cup's handle. Seven discs that only several moves would put out, which
  were offered a link.
- Seven large films and eight patches. "Choose for me" took half a second, and a hint less.
- The lit card at six sizes. At 568 by 320, the figures of a side view of seven films run together.
- Full storage, where play goes on and the page says that it couldn't save.
- Two gaps that seem harmless. A spare did stand in for a film after "Choose for me". Two tabs that save
  different mornings in the same instant lose one move, but 20 ms apart they lose none.

Other browsers, the sound and a rollback to an older build weren't tried.
