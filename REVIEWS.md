# Reviews

## 2027-01-09, after "Swap the hills, or the valleys"

I tried the built page in Chromium, with a mouse, keys and an emulated touch screen, from 320 to 1366 pixels wide.

- **The figures.** I opened 3,010 random links, rich in ties and extremes, with one to four stages from each start, and pressed a swap in about two thirds of them. The heights, each stage's amounts, the last stage's rates, the order of the band, the overtaking and the wait all agreed with a separate model that works to 140 digits.
- **Swaps.** Twice over, alike, refused, while playing, during a drag, before a challenge and a reload, and 150 in a row, all undone.
- **The rest.** Good and bad lengths, leaving a half-typed length for the other controls, broken links, and about 1,000 random gestures. Nothing panicked, no hill went below a valley, and the amounts always totaled 100%.

### Bugs

Both are small. Neither gives a wrong figure or loses anything.

**1. On a touch screen, the first drag of a handle after typing a length does nothing.**

- Input: at 390 by 800, choose "Cold, then warm". Tap stage 1's length and type 5, without pressing Enter. Scroll up, and drag hill A up by 40 pixels with a finger.
- Right answer: the stage lasts 5 hours, and hill A goes from 45 to 68. README.md says that a length counts once you leave its field, and that a hill can be dragged. That's what happens with a mouse, or if Enter is pressed first.
- What it did: the length became 5 hours, but hill A stayed at 45 for the whole drag, and the hint didn't say why. A second drag works. It's the same for a valley and a catalyst, and at 820 and 1366 wide.

**2. At a tablet's width, a swap moves the buttons from under the pointer, so pressing again doesn't swap back.**

- Input: on the first screen at 768 by 900, click the middle of "Swap hills", and click again without moving the mouse.
- Right answer: hill A is 65 and hill B is 80 again, as in the ticket's case 1. The buttons are for going to and fro in front of a class, and the same swap twice must give back the landscape.
- What it did: the first click moved the diagram and both buttons down by 20 pixels. The second missed, and left hill A at 80 and hill B at 65. That happens in five of the seven examples at 768 wide, three at 800 and one at 820, and in none at 600, 683, 900, 960, 1024 or 1280. With a finger at 768 by 1024, both buttons move by 23 pixels, and a second tap misses if it's in the top quarter of where the button was.

### For the owner to decide

I saw each of these, and none breaks the spec.

- **A challenge is ticked off by dragging past its answer.** In "Freeze the race", drag the temperature from 120 °C straight to −80 °C and let go. The page says "There's 3.8% A after 1 hour", against a goal of 99%, and never leaves its lesson on show, yet the challenge is marked solved. "Just right" is the same. A test asks for this. Should only the place where the drag ends count?
- **Some swaps are refused,** which the ticket doesn't provide for. In `?hills=50_65_65_0_80_40_-30~R~25_out`, both are refused because of a catalyst that's out. The hint says what to move. None of the seven examples is affected.
- **One's own experiment can be lost.** Build one, choose an example, and reload. Undo is then empty, and Back doesn't return to it, since the example has replaced it in the address.
- **A mistyped link is overwritten.** `?hills=-45_45_45_0_47_47_-50~R~-80_in_1_hour~40_in` needs `1_hours`. The page warns of it, but then puts the first example in the address, so the slip can't be mended there.
- **With one stage, the chart never says "no catalyst",** as in `?hills=-20_65_65_0_80_55_-30~R~25_out`, since it has no stage label.
- **At 320 wide with four stages,** "999 minutes" and "999 seconds" overflow their labels.
