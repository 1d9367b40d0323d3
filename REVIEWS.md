# Reviews

Bugs 1 to 5 below have since been fixed. The owner has settled bug 6 and the questions, and README.md has the rules as they stand.

## 2027-01-08, at 3e47edf

I ran the release build in headless Chromium, with its mouse, key and touch events. Sizes are the page's, in CSS pixels. I used no real phone or screen reader, and didn't listen to the sound.

### Bugs, worst first

**1. On a small screen, a poster's words are printed on top of each other.**

- **Input:** at 375 by 553, which is about what a 375 by 667 phone has left inside its browser's bars, open "The Grand Finale" or "A Tall Story".
- **Right:** the poster can be read. README.md says that it gives the outfit of each block, and a puzzle can't be played without that.
- **Seen:** the block numbers and outfits overprint, so that there's no telling which blocks wear what. The Grand Finale's picture is no help, at 6 by 28 pixels for eight blocks. Five of the twelve posters have lines that overlap by 5 pixels or more. So do four at 800 by 600, two at 740 by 360, and one at 667 by 375. None does at 390 by 800, 844 by 390, 390 by 664 or 360 by 640.

**2. On a small phone on its side, the ladder is out of sight while the controls are used.**

- **Input:** at 568 by 320, scroll to the wardrobe and choose the Mermaid.
- **Right:** README.md says, "On a phone, upright or on its side, the stage stays in sight while the controls are used."
- **Seen:** the stage scrolls away with the page, and only the foot of the last block shows.

**3. A tap on a control is lost if another finger takes a peg off meanwhile.**

- **Input:** on a touch screen at 390 by 800, pinch block 4. Put a finger on "Tip the top", tap the peg itself with a second finger, and lift the first.
- **Right:** the peg comes off and the top tips, as they do if the second finger taps the middle of block 4. README.md says that every control works while another finger is down.
- **Seen:** the peg comes off, and there's no tip. "Mermaid", "Costume parade" and "Add a block" are ignored in the same way.

**4. A click on the very middle of a pinched block's lit right ribbon takes the peg off.**

- **Input:** at 1280 by 800, pinch block 3, tip, and wait until everything stops. Press gold's "Tuck", and click the exact center of block 3's lit right ribbon, which is to the left of the peg that's drawn.
- **Right:** the ticket is tucked and the peg stays on, as the caption promises, and as happens two pixels higher or lower.
- **Seen:** the peg comes off, the held wave runs out, and the ticket is still in hand. At 390 by 800, the same tap took the peg off and tucked the ticket too. The strip that does this is only one or two pixels high, and block 5 has one as well.

### For the owner to decide

- **Overlapping tips can use up a choice.** With the parade on, choose the Mermaid, tip, and tip again 0.9 seconds later. She passes down the ladder, the Ringmaster ends on stage, and the Sorceress is next. This belongs to README.md's second open question.
- **Pressing P twice loses a waiting choice.** Pinch block 3, tip, choose the Mermaid, press P twice and take the peg off. The Ringmaster is next. README.md's rules say so.
- **"On stage" follows the last pixel of a drag.** Hold the top block a third of the way over. The Sorceress is marked "On stage" and can't be chosen, though letting go would leave the Ringmaster there. One pixel back, the marks swap. With the parade on, the note also promises an outfit that doesn't go on if the block falls back.
- **A double click can cost a second move in a puzzle.** On a tucked ticket, it pulls the ticket out and then pinches that block, or tips it if it's the top one. A double tap on a lit ribbon tucks and then pulls if another finger is down, and tucks and then pinches if it's beside the ribbon.

### Tried, with no bug found

- Forty rounds of random keys, drags, pegs, tickets, outfits and visits to a puzzle. After each round, Find brought every hidden ticket to the front, and four tips of the parade brought on all four outfits in order.
- The parade with a drag held right over and brought back, a double click on its switch, and a second finger. P with Caps Lock, with the slider focused, and in and after the help.
- On a phone, a tap on every lit ribbon and its ticket, on both faces of six and twelve blocks. The slider under a second finger, a long press, and two buttons let go at once. With a mouse, a drag that ends on a button or with a right click.
- Best scores in two tabs, in both orders and after a reload. Eight odd saved scores, and storage that's full or forbidden.

## 2027-01-08, second review, at 4bcd78b

The code is the same as above, so those four bugs are still open. I ran the release build in headless Chromium, and looked where the first review didn't. The touches were emulated. I used no real phone, other browser or screen reader, and didn't listen to the sound.

### Bugs, worst first

**5. On a phone, a tap on the middle of a block pulls out the ticket at its side.**

- **Input:** on a touch screen at 844 by 390, open the page and tuck gold under block 1's left or right ribbon. The caption says, "Keep your eye on the gold ticket, and tip the top." Tap the exact center of the top block, which is clear of the ticket.
- **Right:** the top tips and the ticket vanishes, as with a mouse click there. README.md says that a click or a drag tips the top block, and that a click pinches any other.
- **Seen:** nothing tips, and gold is back "In your pocket". A drag from the same spot does nothing at all. On a lower block, the tap pulls the ticket and puts no peg on.
- **In a puzzle** the pull counts a move, so par is lost. Playing The Grand Finale's par solution by tapping the centers of the blocks left gold and mint in the pocket, and the puzzle unsolved at 13. The same play with a mouse at 1280 by 800 solved it.
- **Upright,** at 390 by 800, a touch 2 pixels wide does it in a puzzle with nine or twelve blocks. One 24 pixels wide does it with six, and in free play too if the ticket is under the right ribbon.

**6. The page stores more than the best scores and the sound setting.** This one is slight.

- **Input:** open the page with empty storage, press M, reload, and list `localStorage`.
- **Right:** only `sound` is there. The puzzles' ticket (a6d81fb) says of the scores, "The page may store these and the sound setting, and nothing else", and README.md says that a reload keeps only those.
- **Seen:** there's also a key that begins `stet:newest build`, which holds a timestamp and the address of the page's script. It doesn't appear on merely opening the page, or on saving a score. I saw no effect on play.

### For the owner to decide

- **Choosing the outfit that's already next costs a move.** Open a puzzle and click the Sorceress. Nothing changes but the count, which is 1, so par is already out of reach. README.md's rule does count every choice.
- **Putting a ticket away drops the keyboard's place.** Press Enter on gold's "Tuck", and then Escape. Nothing has the focus, and Tab goes to "Three waves", past all the controls.

### Tried, with no bug found

- All twelve puzzles in par, by Tab and Enter alone, and by mouse clicks on the ladder itself, going on by "Next puzzle". The first eleven by taps at 844 by 390. Show me for all twelve, with each caption read against its move.
- 1,250 random presses in a puzzle, at random moments, with the count checked after each against a tally kept outside the page. The free-play ladder, left with a held wave and a waiting choice, came back unchanged.
- About 400 random ladders with pegs, some put on in midair. No block left the stage, the mirror or the side view, and each ticket was drawn on the block and ribbon that its words gave. A block caught in midair can cover a ribbon that's still in reach, which the owner has settled.
- Find with eleven waves piled on twelve blocks, which took 6.9 seconds of the page's time.
- Leaving the page and coming Back, with and without the browser's page cache, and with a score and the sound changed meanwhile in another tab. The sound switch with full storage.
- Keys behind both dialogs and with modifiers, a held Enter, and double clicks on "Puzzles", each puzzle and "Free play". The parade's switch while the curtain closes, a dialog opened during a drag, and a pen.
- The caption and its buttons at 32 sizes from 320 by 568 to 2560 by 1300, in free play, once solved and after Show me. A look at dark mode with reduced motion, and at forced colors.
