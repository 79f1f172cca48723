# Reviews

The four bugs below have since been fixed, and a challenge is now ticked off only where a drag ends. The owner has left the other points as they are.

## 2027-01-09, after "Swap the hills, or the valleys"

I tried the built page in Chromium, with a mouse, keys and an emulated touch screen, from 320 to 1366 pixels wide.

- **The figures.** I opened 3,010 random links, rich in ties and extremes, with one to four stages from each start, and pressed a swap in about two thirds of them. The heights, each stage's amounts, the last stage's rates, the order of the band, the overtaking and the wait all agreed with a separate model that works to 140 digits.
- **Swaps.** Twice over, alike, refused, while playing, during a drag, before a challenge and a reload, and 150 in a row, all undone.
- **The rest.** Good and bad lengths, leaving a half-typed length for the other controls, broken links, and about 1,000 random gestures. Nothing panicked, no hill went below a valley, and the amounts always totaled 100%.

### Bugs

Both are small. Neither gives a wrong figure or loses anything.

**1. On a touch screen, the first drag of a handle after typing a length does nothing.**

- Input: at 390 by 800, choose "Cold, then warm". Tap stage 1's length and type 5, without pressing Enter. Scroll up, and drag hill A up by 40 pixels with a finger.
- Right answer: the stage lasts 5 hours, and hill A goes from 45 to 68. README.md says that a length counts once you leave its field, and that a hill can be dragged. That's what happens with a mouse, or if Enter is pressed first.
- What it did: the length became 5 hours, but hill A stayed at 45 for the whole drag, and the hint didn't say why. A second drag works. It's the same for a valley and a catalyst, and at 820 and 1366 wide.

**2. At a tablet's width, a swap moves the buttons from under the pointer, so pressing again doesn't swap back.**

- Input: on the first screen at 768 by 900, click the middle of "Swap hills", and click again without moving the mouse.
- Right answer: hill A is 65 and hill B is 80 again, as in the ticket's case 1. The buttons are for going to and fro in front of a class, and the same swap twice must give back the landscape.
- What it did: the first click moved the diagram and both buttons down by 20 pixels. The second missed, and left hill A at 80 and hill B at 65. That happens in five of the seven examples at 768 wide, three at 800 and one at 820, and in none at 600, 683, 900, 960, 1024 or 1280. With a finger at 768 by 1024, both buttons move by 23 pixels, and a second tap misses if it's in the top quarter of where the button was.

### For the owner to decide

I saw each of these, and none breaks the spec.

- **A challenge is ticked off by dragging past its answer.** In "Freeze the race", drag the temperature from 120 °C straight to −80 °C and let go. The page says "There's 3.8% A after 1 hour", against a goal of 99%, and never leaves its lesson on show, yet the challenge is marked solved. "Just right" is the same. A test asks for this. Should only the place where the drag ends count?
- **Some swaps are refused,** which the ticket doesn't provide for. In `?hills=50_65_65_0_80_40_-30~R~25_out`, both are refused because of a catalyst that's out. The hint says what to move. None of the seven examples is affected.
- **One's own experiment can be lost.** Build one, choose an example, and reload. Undo is then empty, and Back doesn't return to it, since the example has replaced it in the address.
- **A mistyped link is overwritten.** `?hills=-45_45_45_0_47_47_-50~R~-80_in_1_hour~40_in` needs `1_hours`. The page warns of it, but then puts the first example in the address, so the slip can't be mended there.
- **With one stage, the chart never says "no catalyst",** as in `?hills=-20_65_65_0_80_55_-30~R~25_out`, since it has no stage label.
- **At 320 wide with four stages,** "999 minutes" and "999 seconds" overflow their labels.

## 2027-01-09, a second look at the same code

I tried the built page in Chromium, where the review above didn't look. Touch was emulated.

- **Between the stages' ends.** In 500 random links, I held the solid and dashed curves, the time labels, the flask and the dots at a random moment, and what a leader is said to reach, to a separate model that works to 120 digits. They all agreed, and so did the figures in 316 hints after a handle was moved.
- **Challenges.** Every temperature in "Freeze the race" and "Just right", double clicks on their buttons, and saved progress that's damaged, blocked or full.
- **The browser.** Back and Forward, with and without its cache, Copy link when it's refused, links that are encoded or added to, Undo's keys from each kind of control, dark mode, high contrast, the print styles and a slow processor.
- **The rest.** Play and the dots, the time slider by keys, sorting the rates, two fingers at once, and the handles' touch areas and time labels on a phone. Nothing panicked.

### Bugs

Both are small, and every figure that I checked was right.

**1. The hint says that "nothing changes" in a stage whose mixture has just changed.**

- Input: choose "A shortcut", add two stages, untick "Catalysts in" for stage 2, and choose Stage 2. Then drag catalyst B up from 55 to 80, and no further, or Tab to it and press End.
- Right answer: a hint that's true of stage 2. Its rate constants stay the same, but the catalyst was at work in stage 1, so stage 2 is handed another mixture, and its amounts change. That a flask carries its past with it is what the stages are there to teach.
- What it did: the hint said "The catalysts are out, so nothing changes in stage 2." Beside it, the flask's "Stage 2, after 1 hour" went from 1.7 / 0.0 / 98.3 to 87.2 / 0.0 / 12.8, so the other product was ahead.
- A hill does it too. Open `?hills=-20_65_65_0_80_0_-30~R~25_out_1_hours~25_in_1_seconds~25_in`, choose Stage 2, and press Page Down twice on hill B. The hint ends "so nothing changes in stage 2", while the flask goes from 92.5 / 0.0 / 7.5 to 1.7 / 0.0 / 98.3.

**2. An interrupted touch changes the temperature or the moment, if two fingers were down.**

- Input: on the first screen at 390 by 800, with the run at equilibrium, put a finger 25 pixels left of the thermostat's middle, and then another 25 pixels right of it. Have the browser cancel the touch, as when the system takes over. I sent `touchCancel` by Chromium's DevTools protocol.
- Right answer: it's still 25 °C. README.md says "A touch that's interrupted, or turns into a scroll, changes nothing", and only makes an exception of a second finger for Escape. With one finger, or with two on a hill, nothing changes.
- What it did: the temperature stayed at 38 °C, where the first finger landed. The same touch on the chart left the flask at "After 630 ms" in place of "At equilibrium", and it stops a run that's playing. The time slider keeps the first finger's moment too.

### For the owner to decide

- **The released page doesn't open from a file,** though SPEC.md says "with no server" and README.md "It needs no server". Opening site/dist/index.html shows only "This page doesn't run from a file. Put it on a web server." A plain file server is enough. Does a teacher need to run it from a folder?
- **A pinch that starts on the chart doesn't zoom, and moves the time.** It's the same on the time slider. A pinch with just its first finger on the thermostat doesn't zoom either, and took it from 25 to 38 °C.
- **With forced colors, as in Windows' high contrast,** both sliders lose their tracks, and the flask's bar and the playhead's line vanish. The figures and the curves can still be read.
- **On a narrow phone, part of valley A's handle takes hold of catalyst A,** if they're level, as in `?hills=-20_-20_-20_-20_-20_-20_-20_25`. That's a quarter of the handle at 320 wide, a tenth at 360, and none at 390.
- **Scrolling with the wheel during a drag parts the handle from the pointer,** by as far as the page scrolled. Its height doesn't jump.
