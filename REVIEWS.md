# Reviews

## 2027-01-08, at 736d407

I played the built page in a live Chromium, by mouse, keyboard and emulated touch, and logged each note that it gave to Web Audio. I tried:

- The ticket's first case at each pace, and evened links with up to three of her notes in a gap and up to 1,000 notes. No note was lost, and each of hers was within 1 ms of midway.
- Recording to 60 seconds and to 1,000 notes, reloading, eight deletions in a row, full storage and two tabs at once.
- Fifteen odd or broken links, 300 inventions, and some 1,400 random steps in two tabs. Nothing panicked, no two tunes had one name, and no phantom lacked a player.
- Choosing a take in windows from 320 to 1,280 pixels wide, double taps, swipes, and other keyboard layouts.

No real phone or other browser was tried, and I couldn't listen.

### Bugs

**1. Restoring a second tune takes away the first one's Undo, and her changes are lost.**

- Input: on Waterhole, move "Your note 2" to bar 5, counting from 0. On Gallop, move "Your note 3" to bar 4. Choose Waterhole and press Restore the tune. Two seconds later, choose Gallop and press Restore the tune.
- Right answer: both can be undone. README.md says that Restore "forgets your changes, which you can undo for ten seconds", and she hasn't touched Waterhole since. Two deleted takes do each keep their Undo.
- What it did: under three seconds after the first Restore, the only offer was "Restored Gallop." Its Undo brought back Gallop alone. Waterhole stayed at 711822918700711822716600, even after a reload, and her 711522918700711822716600 was gone.

**2. On a narrow phone, a take's Delete button hangs out of its row, or off the screen.**

- Input: on a touch screen 360 pixels wide, record for a minute at 540 with Play my part for me, which lists "537 notes, 59.5 seconds".
- Right answer: the row fits, as it does at 390. Delete is the only way to make room for a take, and 360 and 375 are common widths.
- What it did: Delete lay from 321 to 365 pixels at every width up to 390. At 375 it sticks out of its row, at 360 the page is also wider than the screen, and at 320 none of it shows without scrolling sideways.

**3. Two windows that end a recording together give their takes the same number.** This is rare, and loses no take.

- Input: open the page in two windows of one browser, press R and then A in each, and send P to both at the same moment. I did that by script. A person would need something that hides both windows at once, which I didn't try.
- Right answer: "Take 1" and "Take 2". README.md says that "no number is used again", and its only exception is a browser that can't save.
- What it did: both were "Take 1", even after a reload. It happened in 5 of 5 tries with no delay between the two, in 4 of 5 at 3 ms, and never at 10 ms or more.

### For the owner to decide

These look deliberate, or README.md names them. I saw each one.

- **One struck bar can end Restore's Undo.** With "Write the bars I strike into my part" on, I restored a tune with six changes and pressed G. The offer went at once, and the six changes with it. A test asks for this, so that Undo can't overwrite a newer change, but README.md promises ten seconds with no exception.
- **Evening out makes a chord of a very late tap.** With the partner at 0, 420 and 840 ms and her taps at 440 and 640, the first gap stays empty and both taps sound at 630. That's README.md's open question, and it comes up whenever she's late by just over half a beat.
- **A swipe that's meant to scroll can change things.** One that starts on the forward stripe lets the highlight go. One that starts on the notes under "What you're really playing" doesn't scroll, but moves a note and saves that. Only Restore or dragging it back undoes it.
- **A double tap on a take can end it.** At 390 by 700, with the take low in the window, the first tap scrolled the instrument under her finger and the second played it.
- **A shared take's Play button starts out of sight on a phone.** At 390 by 700 the page says "Press Play", but shows the pad, which leaves the take.
- **P and R don't work on every keyboard layout.** The key at P does nothing in Russian, and Colemak's R strikes a bar. The buttons still work.
- **These limits are as README.md gives them.** Reloading while recording lost the take with no warning. With storage full she was warned, and the take was gone after a reload. A highlight chosen before the split hopped 11 or 12 times in eight seconds, in Waterhole at 480. With the processor slowed to a quarter, a 200-note take ran 130 ms long, and a note was 25 ms from midway.

## 2027-01-08, second review, at e9ccdb7

I played the built page in a live Chromium, and looked where the review above didn't. The code hasn't changed since, and I didn't try its bugs again. Bars are counted from 0. These held up:

- Fourteen random sessions on a simulated clock, with taps, holds, and changes of speed and tune. Each gave the same notes at the same times with highlights as without, and its take played back just what had sounded. Every stripe was drawn in order, and every phantom had both players.
- 100 minutes at 540 on that clock, with even notes and about 4 MB of heap throughout. Takes of up to 120 notes a second, at double speed in real time, kept within 5 ms.
- Hiding the tab while recording and then closing it, reloading just after stopping, Back and Forward, plain HTTP, and a stand-in for blocked storage.
- Keys after the focused button has gone, a double click on Delete, touching each of a tune's notes, and setting the speed with a second finger.

No real phone, screen reader or other browser was tried, and I couldn't listen.

### Bugs

**1. An old Restore's Undo comes back, and with two tabs it can cost her newer changes.**

- Input: on Waterhole, move "Your note 2" to bar 5 and press Restore the tune. Within ten seconds move "Your note 5" to bar 3, which ends the offer. Wait 40 seconds, and move that note back to bar 7.
- Right answer: no offer, since she has restored nothing. README.md gives Undo ten seconds.
- What it did: "Restored Waterhole." came up again, and its Undo put back the change that she had thrown away.
- Input with two tabs: begin the same way, but move both "Your note 5" and "Your note 6" to bar 3, which gives 711822918303711822716600. Wait 15 seconds, open the page in a second window, and press Restore the tune there. Press the Undo that appears in the first window.
- Right answer: any Undo that's offered brings back 711822918303711822716600, which is what was just forgotten.
- What it did: both windows offered "Restored Waterhole." The first one's Undo brought back the old 711522918700711822716600, and took away the second one's offer. Her two newer changes were gone, even after a reload.

**2. In a high-contrast theme, no switch shows whether it's on, and the bars aren't drawn.**

- Input: open the page with `forced-colors: active`, as Windows' contrast themes set it. I emulated that, in light and in dark. Record a take, and flip each of the four switches.
- Right answer: on and off look different. It matters most for "Write the bars I strike into my part", which changes her saved tune as she plays.
- What it did: each switch's picture was the same on as off, byte for byte. The xylophone was only its ten letters and the suggested bar's diamond, and with no mouse just the diamond. The notes under "What you're really playing" were gaps in the lines. The hide was fine.

**3. After an Undo, an unchanged invention isn't replaced by the next.** This is small, and loses nothing.

- Input: press Invent a tune, move one of its notes, and press Restore the tune. Within ten seconds press Invent a tune and then Undo. Press Invent a tune again.
- Right answer: Invention 1 and Invention 3. README.md says that "an invention that you haven't changed is replaced by the next".
- What it did: it listed Invention 2, Invention 1 and Invention 3.

### For the owner to decide

I saw each of these.

- **Going to another address while recording loses the take, with no warning.** README.md names only reloading and closing. I recorded for two seconds, went elsewhere in that tab, and opened the page's address again: no take, in 3 of 3 tries. Coming back by the browser's history kept it, in 3 of 3.
- **On a phone, a toast lies over the pad.** At 390 by 700, scrolled to the top after deleting a take, the offer of Undo covered most of what shows of the pad, and a tap there played nothing.
- **A phone on its side can't show the whole hide and the instrument together.** At 667 by 330 the pad starts 241 pixels below the hide. At 844 by 340 the hide alone is 4 pixels higher than the window.
- **Choosing a take doesn't scroll when she has pinched to zoom.** At 1,024 by 1,000, zoomed 2.5 times onto the take, it played with none of the hide in sight. README.md's rule has no exception, but the whole hide wouldn't fit.
- **An evened roll clips a little when it's brought forward.** Ten taps on A in one gap at 120, evened out, peaked at 0.99 of full scale, and at 1.03 with "You" forward. Thirty notes in one gap of a link reached 1.10.
- **After a take is touched, it ignores one click that comes with no pointer or key.** I sent that click by script. Voice control may send the same kind.
