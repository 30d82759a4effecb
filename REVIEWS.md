# Reviews

## 2027-01-08, at 736d407

I played the built page in a live Chromium, by mouse, keyboard and emulated touch, and logged each note that it gave to Web Audio. I tried:

- The ticket's first case at each pace, and evened links with up to three of her notes in a gap and up to 1,000 notes. No note was lost, and each of hers was within 1 ms of midway.
- Recording to 60 seconds and to 1,000 notes, reloading, eight deletions in a row, full storage and two tabs at once.
- Fifteen odd or broken links, 300 inventions, and some 1,400 random steps in two tabs. Nothing panicked, no two tunes had one name, and no phantom lacked a player.
- Choosing a take in windows from 320 to 1,280 pixels wide, double taps, swipes, and other keyboard layouts.

No real phone or other browser was tried, and I couldn't listen.

### Bugs

**1. Restoring a second tune takes away the first one's Undo, and her changes are lost.**

- Input: on Waterhole, move "Your note 2" to bar 5, counting from 0. On Gallop, move "Your note 3" to bar 4. Choose Waterhole and press Restore the tune. Two seconds later, choose Gallop and press Restore the tune.
- Right answer: both can be undone. README.md says that Restore "forgets your changes, which you can undo for ten seconds", and she hasn't touched Waterhole since. Two deleted takes do each keep their Undo.
- What it did: under three seconds after the first Restore, the only offer was "Restored Gallop." Its Undo brought back Gallop alone. Waterhole stayed at 711822918700711822716600, even after a reload, and her 711522918700711822716600 was gone.

**2. On a narrow phone, a take's Delete button hangs out of its row, or off the screen.**

- Input: on a touch screen 360 pixels wide, record for a minute at 540 with Play my part for me, which lists "537 notes, 59.5 seconds".
- Right answer: the row fits, as it does at 390. Delete is the only way to make room for a take, and 360 and 375 are common widths.
- What it did: Delete lay from 321 to 365 pixels at every width up to 390. At 375 it sticks out of its row, at 360 the page is also wider than the screen, and at 320 none of it shows without scrolling sideways.

**3. Two windows that end a recording together give their takes the same number.** This is rare, and loses no take.

- Input: open the page in two windows of one browser, press R and then A in each, and send P to both at the same moment. I did that by script. A person would need something that hides both windows at once, which I didn't try.
- Right answer: "Take 1" and "Take 2". README.md says that "no number is used again", and its only exception is a browser that can't save.
- What it did: both were "Take 1", even after a reload. It happened in 5 of 5 tries with no delay between the two, in 4 of 5 at 3 ms, and never at 10 ms or more.

### For the owner to decide

These look deliberate, or README.md names them. I saw each one.

- **One struck bar can end Restore's Undo.** With "Write the bars I strike into my part" on, I restored a tune with six changes and pressed G. The offer went at once, and the six changes with it. A test asks for this, so that Undo can't overwrite a newer change, but README.md promises ten seconds with no exception.
- **Evening out makes a chord of a very late tap.** With the partner at 0, 420 and 840 ms and her taps at 440 and 640, the first gap stays empty and both taps sound at 630. That's README.md's open question, and it comes up whenever she's late by just over half a beat.
- **A swipe that's meant to scroll can change things.** One that starts on the forward stripe lets the highlight go. One that starts on the notes under "What you're really playing" doesn't scroll, but moves a note and saves that. Only Restore or dragging it back undoes it.
- **A double tap on a take can end it.** At 390 by 700, with the take low in the window, the first tap scrolled the instrument under her finger and the second played it.
- **A shared take's Play button starts out of sight on a phone.** At 390 by 700 the page says "Press Play", but shows the pad, which leaves the take.
- **P and R don't work on every keyboard layout.** The key at P does nothing in Russian, and Colemak's R strikes a bar. The buttons still work.
- **These limits are as README.md gives them.** Reloading while recording lost the take with no warning. With storage full she was warned, and the take was gone after a reload. A highlight chosen before the split hopped 11 or 12 times in eight seconds, in Waterhole at 480. With the processor slowed to a quarter, a 200-note take ran 130 ms long, and a note was 25 ms from midway.
