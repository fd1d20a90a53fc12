# Reviews

## 2027-01-08, of 40df023

The released page was tried in Chromium, by mouse, finger and keys. There's one bug. Nothing was found
wrong with locks, the light or the verdicts.

### Bug: a drag on a lit sign can turn the film the wrong way

- **Input.** On a touch screen of 768 by 1024, open morning 17 and light it by "Hint" and "Show me",
  which leaves the page scrolled down. Drag slowly from (88, 0) to (85, 23), in the glass's units with y
  downward. That's one step clockwise on Disc 6, which has grain 0°.
- **Right answer.** Disc 6 has 15°, since a dragged film follows the finger. The same drag gives 15°
  when the page is scrolled to the top.
- **What it did.** The glass jumped 85 pixels down under the finger, and Disc 6 turned counterclockwise
  to 165°, which was saved. Scrolled to the bottom, the jump is 137 pixels and the disc gets 150°.

Morning 12 at that size also turns backward. With a mouse at 1280 by 800, in morning 17 or 18 lit and
scrolled to the bottom, the glass jumps 50 pixels and that drag turns nothing. It wasn't seen in a
window that isn't lit, or at 360 by 640.

### For the owner to decide

- **A window that looks just like the sender's can fail.** README.md names this gap, and a new link can
  still have it. In the workshop, press Clear, add a beam of size 65, turn it clockwise six times, and
  mark (0, 0). "Send it" offers a link. In "Try it", turn the beam counterclockwise five times, to grain
  90°. It looks the same as the sender's, but patch A is "on an edge" until it's turned another 180°.
- **A link with one wrong character can open as another sign,** with no warning. One such change made a
  patch want 36–39% in place of 24–26%. A link that's cut short, or breaks a limit, is refused.
- **The title doesn't lead to the morning that's due, from the front page itself.** Open the front page,
  light morning 1, and press "Signals in the Window". It stays on morning 1, also after Back. A reload
  shows morning 2, as does Back from "Next morning".
- **The 51st link resets the oldest even while that's open in another tab.** Its window goes back to the
  start there, with nothing to undo.

### What was tried

- 1,100 random steps in two tabs, against a separate model, in six mornings and four seven-film links:
  turns, locks, the sill, reordering, hints, Undo, Redo, "Start over" and reloads. Rows, verdicts and
  174 side views all agreed, and hints then lit each sign.
- Keys behind the send dialog and during a reorder, Caps Lock, double clicks, quick taps, a right click
  during a drag, and letting go outside the glass.
- Notes with emoji, markup, Hebrew, composed Japanese and too many letters. Links with more added to
  them. A patch on the seam of the cup's handle. Seven discs that only several moves would put out, which
  were offered a link.
- Seven large films and eight patches. "Choose for me" took half a second, and a hint less.
- The lit card at six sizes. At 568 by 320, the figures of a side view of seven films run together.
- Full storage, where play goes on and the page says that it couldn't save.
- Two gaps that seem harmless. A spare did stand in for a film after "Choose for me". Two tabs that save
  different mornings in the same instant lose one move, but 20 ms apart they lose none.

Other browsers, the sound and a rollback to an older build weren't tried.

## 2027-01-08, a second review, of 02d3516

The code is as it was, so the bug above is still open. This review looked elsewhere, again at the
released page in Chromium, and found two more. Neither touches the light, a verdict or a save.

### Bug: on a phone held sideways, the top bar's words overlap, and open the wrong thing

- **Input.** Open morning 1 on a touch screen of 844 by 390. Tap the middle of the word "Mornings", at
  (699, 29) in CSS pixels.
- **Right answer.** The bar can be read, and "Mornings" opens the street, as at 1024 by 600. README.md
  says that the page is laid out for a phone held sideways.
- **What it did.** "Mornings", "Cut your own" and "How it works" are printed over each other and over
  three of the four icons, so none can be read. The tap opened the workshop. The middle of "Cut your own"
  opens the help, and the end of "How it works" turns the sound off. A tap right on an icon works.

It was also seen in mornings 12 and 18, at 932 by 400, and with a mouse at 853 by 480. At 768 wide or
less the bar has only its icons, and is right.

### Bug: the pictures stay blank after the browser restarts its graphics

- **Input.** Open morning 2 in a Chromium whose canvases are accelerated, and restart its GPU process, as
  a driver's reset would. Here that was `--enable-gpu --ignore-gpu-blocklist --use-angle=swiftshader`,
  and the DevTools command `Browser.crashGpuProcess`. Wait seven seconds, and press the right arrow.
- **Right answer.** The pictures come back, since the browser restored all eight canvases and told the
  page so. The player needs to see Mina's sign to copy it.
- **What it did.** Every canvas stayed blank, with no message. The key brought back the player's glass
  and Hull 4's swatch, but not Mina's house, her sign or the other swatches.

### For the owner to decide

- **On a phone, an open side view hides "The sign is lit!" and "Next morning".** At 390 by 664, in
  morning 1, touch the glass and then drag the heart upright. None of the card shows until the page is
  scrolled. With the side view closed, all of it does. At 320 by 568, in morning 18 lit and with the side
  view open, no scrolling brings the middles of some patches' rows into sight.
- **When storage is full or blocked, "Try it" loses the draft.** Add two films in the workshop, and press
  "Choose for me", "Send it", "Try it" and Back. The films are gone, and the workshop has the last draft
  that was saved, or the sample. The page did say that it couldn't save. With storage blocked, lit
  mornings and the note do last from screen to screen.
- **A rollback drops what the older build doesn't know, with no warning.** One move in fcfb555 unlocks
  every morning's films. In 59eca64, one move in a morning also resets morning 14, and one in the workshop
  throws away the draft's spares. Lit mornings are kept. A tab that's merely left open on an older build
  does no harm, since it refuses to save and says so.
- **The letter keys don't work on a Russian keyboard.** The keys for L and W did nothing, though the
  digits and Ctrl+Z worked.

### What was tried

- The painted glass against the side view, at 2,543 spots in 40 drafts, with all twenty shapes and stacks
  of seven. All agreed.
- Whether each control can be reached, in mornings 12 and 18 and the workshop, at 23 sizes from 320 by
  454 to 1920 by 950. Besides the above, an open side view overflows by 3 pixels at 320 wide, and by 21
  at 568 by 270.
- Back and Forward between mornings and between links, also in the middle of a drag. A tab that was frozen,
  or in the back-forward cache, while another tab played. Saves made by two older builds.
- Odd addresses, the page in a subfolder, and "Copy the link" over plain HTTP.
- Keys behind the help, after the focused button is removed or disabled, and in the middle of a slide.
- Two fingers, a long press, a canceled touch, and reordering by finger past the glass, which scrolls once
  the finger is near the top of the screen.
- Which notes are started, by mouse and by finger. Locks, another tab's moves and a muted page start
  none. If the very first touch is a drag, its notes are held, and all start together at the next move.

Other browsers, a real phone and a screen reader weren't tried, and nobody listened to the sound.
