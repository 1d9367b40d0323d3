# Reviews

## 2027-01-08, at 3e47edf

I ran the release build in headless Chromium, with its mouse, key and touch events. Sizes are the page's, in CSS pixels. I used no real phone or screen reader, and didn't listen to the sound.

### Bugs, worst first

**1. On a small screen, a poster's words are printed on top of each other.**

- **Input:** at 375 by 553, which is about what a 375 by 667 phone has left inside its browser's bars, open "The Grand Finale" or "A Tall Story".
- **Right:** the poster can be read. README.md says that it gives the outfit of each block, and a puzzle can't be played without that.
- **Seen:** the block numbers and outfits overprint, so that there's no telling which blocks wear what. The Grand Finale's picture is no help, at 6 by 28 pixels for eight blocks. Five of the twelve posters have lines that overlap by 5 pixels or more. So do four at 800 by 600, two at 740 by 360, and one at 667 by 375. None does at 390 by 800, 844 by 390, 390 by 664 or 360 by 640.

**2. On a small phone on its side, the ladder is out of sight while the controls are used.**

- **Input:** at 568 by 320, scroll to the wardrobe and choose the Mermaid.
- **Right:** README.md says, "On a phone, upright or on its side, the stage stays in sight while the controls are used."
- **Seen:** the stage scrolls away with the page, and only the foot of the last block shows.

**3. A tap on a control is lost if another finger takes a peg off meanwhile.**

- **Input:** on a touch screen at 390 by 800, pinch block 4. Put a finger on "Tip the top", tap the peg itself with a second finger, and lift the first.
- **Right:** the peg comes off and the top tips, as they do if the second finger taps the middle of block 4. README.md says that every control works while another finger is down.
- **Seen:** the peg comes off, and there's no tip. "Mermaid", "Costume parade" and "Add a block" are ignored in the same way.

**4. A click on the very middle of a pinched block's lit right ribbon takes the peg off.**

- **Input:** at 1280 by 800, pinch block 3, tip, and wait until everything stops. Press gold's "Tuck", and click the exact center of block 3's lit right ribbon, which is to the left of the peg that's drawn.
- **Right:** the ticket is tucked and the peg stays on, as the caption promises, and as happens two pixels higher or lower.
- **Seen:** the peg comes off, the held wave runs out, and the ticket is still in hand. At 390 by 800, the same tap took the peg off and tucked the ticket too. The strip that does this is only one or two pixels high, and block 5 has one as well.

### For the owner to decide

- **Overlapping tips can use up a choice.** With the parade on, choose the Mermaid, tip, and tip again 0.9 seconds later. She passes down the ladder, the Ringmaster ends on stage, and the Sorceress is next. This belongs to README.md's second open question.
- **Pressing P twice loses a waiting choice.** Pinch block 3, tip, choose the Mermaid, press P twice and take the peg off. The Ringmaster is next. README.md's rules say so.
- **"On stage" follows the last pixel of a drag.** Hold the top block a third of the way over. The Sorceress is marked "On stage" and can't be chosen, though letting go would leave the Ringmaster there. One pixel back, the marks swap. With the parade on, the note also promises an outfit that doesn't go on if the block falls back.
- **A double click can cost a second move in a puzzle.** On a tucked ticket, it pulls the ticket out and then pinches that block, or tips it if it's the top one. A double tap on a lit ribbon tucks and then pulls if another finger is down, and tucks and then pinches if it's beside the ribbon.

### Tried, with no bug found

- Forty rounds of random keys, drags, pegs, tickets, outfits and visits to a puzzle. After each round, Find brought every hidden ticket to the front, and four tips of the parade brought on all four outfits in order.
- The parade with a drag held right over and brought back, a double click on its switch, and a second finger. P with Caps Lock, with the slider focused, and in and after the help.
- On a phone, a tap on every lit ribbon and its ticket, on both faces of six and twelve blocks. The slider under a second finger, a long press, and two buttons let go at once. With a mouse, a drag that ends on a button or with a right click.
- Best scores in two tabs, in both orders and after a reload. Eight odd saved scores, and storage that's full or forbidden.
