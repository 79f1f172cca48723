# Reaction Energy Hills

A web page for chemistry students, which shows that a fast reaction isn't the same as a favorable one. A reactant R sits in a valley, with a hill between it and each of two products, A and B. Pull the hills and valleys, and watch which product forms first and which wins in the end.

It's written in Stet, whose pages are experimental, and it has only been tried in Chromium. It needs nothing but a plain file server.

    stet run --watch    # serves it at http://127.0.0.1:8080, with Node 22.15 or later
    stet prove          # proves the claims
    stet test           # runs the tests, some of them in Chromium; --scripts adds those in site/test
    stet release        # writes the site to site/dist

## Using it

- **Drag** a hill, a valley or a catalyst up or down, and set the temperature. With a keyboard, Tab to a handle and use the arrows, Page Up, Page Down, Home and End. Escape cancels a drag of a handle or of the temperature, and Ctrl+Z undoes a change.
- **Swap hills** and **Swap valleys**, under the diagram in Explore, trade A's height for B's. Each catalyst goes with its hill, in or out, and nothing else moves. The hint says whether the equilibrium moved, and each swap is one step of Undo.
- **Play** the run, or drag across the chart, to see the flask at any moment. A hundred dots follow it over the hills.
- **The procedure** carries one flask, of pure R, A or B, through up to four stages. Each has its own temperature, and has the catalysts in or out. The last runs on to equilibrium, and each other lasts from 1 to 999 ms, seconds, minutes, hours, days or years. Choose a stage to pause at its end, and the thermostat then sets that stage. A link spells it out after the heights, as in `~R~-80_in_1_hours~40_in`.
- **Explore** has seven examples. **Challenges** has six puzzles, with one stage from R, that lock some of the controls, and one of them is impossible. The browser remembers which you've solved.
- The address holds your own landscape and procedure, from 0.3 seconds after each change, so it outlasts a reload and can be shared. It goes on holding that during a challenge. Copy link copies whichever are on show.

## The model

The reaction is A ⇌ R ⇌ B. Every step is first order, and a stage's temperature and catalysts take effect at once. Heights are free energies from −50 to 100 kJ/mol, in whole numbers, and don't change with the temperature, which goes from −80 to 200 °C. Rates come from the Eyring equation, and amounts from the exact solution of the rate equations. The dots show the net flow and not every crossing, and take a moment to catch up. The butadiene example's heights are fitted to textbook yields, and aren't measurements.

Where the brief is silent:

- A handle stops at its limit, and doesn't push its neighbor along. A hill may be level with a valley.
- A catalyst follows its hill, and lowers it by less if it would otherwise go below a valley.
- A swap that would put a hill or a catalyst below a valley beside it is refused, even if that catalyst is out. Nothing changes, there's nothing to undo, and the hint says which two heights are in the way. Moving a height to make room would mean that a second swap didn't bring the landscape back.
- Two hills are only alike, so that swapping them does nothing, if their catalysts are alike too.
- A swap ends any drag of a handle, even if it swaps nothing.
- The dots hop to their new valleys after a swap, as they do after a drag. If the run is playing, and has already passed the end of the new time axis, it finishes there and then.
- The early leader is the product with the lower climb in the first stage, or the one that the flask starts as, and the winner is the one with the deeper valley. Either can be a tie. If R is deeper than both, the page still names the winner, and says that neither product is favorable.
- The band over the chart shows a tie while the products are within a thousandth of each other's amount, unless one is just passing the other. A lead that's too brief to see gets room for its letter. What an early leader is said to reach is the most that it has before it's overtaken.
- If the browser takes the mouse away during a drag, the handle stays where it had got to.
- Escape puts a handle or the temperature back to where its drag began. The rest of that drag does nothing, and there's nothing to undo for it. With no drag under way, Escape does nothing.
- A reload during a challenge returns to Explore, with your own landscape.
- The chosen time is in neither the address nor Undo. It keeps to its stage, even if that gets a new number, and stays where it is if the stage grows longer. Equilibrium belongs to the last stage, so if Undo or Redo puts another after that, the moment goes to its own stage's new end.
- A length counts once you press Enter or leave its field, as you do by putting a finger on a handle, a slider or the chart. It's then a step of Undo before that drag, and stays if the touch is interrupted. One that's refused is replaced by the length that the stage still has. Its number and its unit are separate edits for Undo.
- Removing the last stage lets the one before it run on to equilibrium.
- If the run plays on into another stage during a drag of the temperature, the thermostat shows the stage that's being dragged until it's let go. If Undo takes that stage away, the drag sets nothing.
- A catalyst that's out can still be moved, and still stops a valley from rising above it.
- Each stage gets an equal stretch of the chart, and of the time that Play takes. If there are several, a stage's label says "no catalyst" where a catalyst is set and that stage has it out.
- Amounts are shown to a tenth of a percent, and rounded so that they total 100%. Tied products are always shown equal, and the reactant takes up the error of both, which is at most a tenth.

## The rules, and how they're checked

Each rule says what's proved of it, for every input, and what's only tested. The proofs all have these limits:

- They don't say that the chemistry is right. The formulas for the rates, the amounts over time and the equilibrium are only tested.
- They stop short of the screen. What's drawn, and that a click, a key or a drag makes the change that it should, are only tested.
- Those about Undo and Redo rely on what Stet's undo library claims of itself. It keeps the last 1,000 steps.

**A hill is never below either valley beside it.**

- Proved: no code can make a landscape that breaks this, with or without a catalyst, even by a swap or from an edited link. Every landscape that keeps the rule is accepted, and a handle can reach every height that keeps it (landscape.stet). A higher energy has a higher place in the picture (terrain.stet).
- Only tested: that the handles and the ground are drawn at those places, and that a handle follows the pointer.

**The displayed amounts are never negative, and total exactly 100%.**

- Proved: the three printed figures, read as text, have no minus sign and add up to 100.0%, whatever the unrounded amounts are (mixture.stet).
- Proved, if the unrounded amounts are ones that a flask could hold: the smaller product is never shown ahead, and an exact tie is shown as a tie. Rounding moves a product by at most 0.07 of a percentage point, and the reactant by at most 0.1001.
- Only tested: that the unrounded amounts are always such, and that the flask, the cards and the list of stages show those three figures. The chart's curves aren't rounded this way, and are tested to add up to its height within 0.016%.

**Each stage begins with exactly the mixture that the one before ended with, and editing a stage never changes an earlier stage's amounts.**

- Proved: no code can make a run in which a stage starts from anything else, to the last bit. Two runs on one landscape whose procedures agree up to a stage have the same amounts at every time before it (experiment.stet).
- Proved: setting a stage's temperature, length or catalysts, or removing it, leaves the start and the earlier stages alone. Adding a stage or removing the last also changes the length of the one before it (procedure.stet). An edit in the list of stages leaves the landscape alone, and one Undo takes it back (workbench.stet).
- Only tested: that the full hills count where the catalysts are out, what the later stages are after an edit, which lengths are refused, and that the chart's lines join.

**The equilibrium mixture depends only on the valleys and the last stage's temperature.**

- Proved: any two runs that share those have the same amounts "At equilibrium" (instant.stet).
- Only tested: that the amounts over time really settle there. The equilibrium has a formula of its own, and isn't read off the curves.

**The moment keeps to its stage, and the thermostat sets one stage alone.**

- Proved: the moment is always within a stage that exists. After an edit it's at the same time in the same stage, or at that stage's end if it was cut off, or at equilibrium if its stage was removed or one was added. Undoing the removal of another stage gives its stage the old number again. The thermostat changes nothing but one stage's temperature. That's the stage in which its drag began, or with no drag, the stage on show (instant.stet, workbench.stet).
- Only tested: that the moment and a drag keep to their stages through any other Undo or Redo.

**Changing only a hill never changes the equilibrium mixture or its winner.**

- Proved: two landscapes with the same valleys, at the same temperature, have the same equilibrium mixture and winner (verdict.stet). The flask at the end of the time axis holds that mixture. The chart's band ends with that winner, or with a tie if the valleys are level (timeline.stet).
- Proved, whatever was done before: moving a hill or a catalyst, by key or by dragging, keeps the mixture and the winner. So does canceling that drag by Escape, or Undo straight after the move. Redo always reverses an Undo, and Undo a Redo (workbench.stet).
- Only tested: that each of several Undos goes back to exactly the right landscape and procedure, and that the headline, the medal and the band as it's drawn name that winner.

**The same swap twice in a row gives back exactly the landscape that you began with, and swapping the valleys never changes how fast either product forms from R.**

- Proved: a swap trades its two heights, each catalyst with its hill, and moves no other. It's refused only if a hill or a catalyst would be below a valley (landscape.stet).
- Proved, whatever was done before: two of the same swap bring back the landscape. Swapping the valleys keeps the rate constants of R → A and R → B in every stage, and swapping the hills keeps the equilibrium mixture and its winner. The procedure and the moment stay (workbench.stet).
- Proved: one Undo takes a swap back, and Redo repeats it. A swap that changes nothing doesn't alter whether there's anything to undo or redo. In a challenge, a swap does nothing (workbench.stet).
- Only tested: what the hint says, that the run plays on, that the address and Copy link follow, and where the buttons are (swaps.tests, adjustment.tests).

**An explanation gives each amount to the product that has it, in the run that's on show.** It names that product, and says last what would happen with no catalyst.

- Only tested: among 800 landscapes, the words for each overtaking are read back and held to the plain model below. So is what a leader is said to reach, among more than 800 procedures (story.tests).

**A hint never says that nothing changes in a stage whose rates or amounts have changed.** If a hill or a catalyst leaves the rates of the stage on show alone, but changes the mixture that it's handed, the hint says both, and that the change came from earlier. It says so too if that change is too small to show. A handle that's pulled past its limit says why it stopped instead.

- Only tested: every control is used on more than 800 procedures, and the hint is held to each stage's rates and unrounded amounts (adjustment.tests).

**Nothing on the chart hides another substance.** Lines that run together take turns in front, so that their colors alternate, and markers that would touch stand side by side. Both stay at their true heights. A dashed line merges with the solid line of its own color, where a catalyst makes no difference.

- Proved: two markers whose amounts are less than 11 percentage points apart are placed side by side (markers.stet).
- Only tested, in ten landscapes with one stage: that this keeps them apart on the screen, and that each line's color is on top somewhere in every tenth of the axis (chart.tests).

**A visit to Challenges leaves your own landscape, procedure and moment as they were.** Choosing Explore brings them back, paused. If it's Undo or Redo that takes you out of a challenge, the challenge's time is kept, in stage 1, as far as that stage reaches.

- Proved: opening a challenge, playing it, and stepping into one by Undo or Redo all keep the landscape, the procedure and the moment that Explore last showed, and choosing Explore brings them back (workbench.stet).
- Only tested: that the run is then paused, and that the address holds that landscape and procedure.

**No handle covers a rate or a figure on the axis.**

- Only tested: at every tenth height, at ten widths from 320 to 1920 pixels (handles.tests).

**A swap, or a change of a height or the temperature, leaves the diagram and the Swap buttons where they are.** The words above them always have room for their longest form, in a challenge too. A page that's scrolled to its foot doesn't get shorter until it's scrolled back.

- Only tested: in each example and challenge, at 14 widths from 320 to 1366 pixels, with a mouse and with a touch screen (diagram.tests). The tests' browser draws no scroll bars, so that those don't come and go was checked by hand.

**A drag ticks a challenge off only if the goal is met where that drag ends.** "Solved!" may show on the way. With several fingers on the handles and the thermostat, the drag ends when the last one lifts. A key counts at once, and a tick is never taken away.

- Only tested: with drags to drawn places, in each challenge that can be solved (quest.tests), and with two fingers (touch.tests).

**A touch that's interrupted, or turns into a scroll, changes nothing, however many fingers were down.** The heights and the temperatures go back to before the first finger landed on a handle or the thermostat. The moment, and whether the run is playing, go back to before the first landed on the chart or the time slider. Each of those two touches is over, and counts, once its own last finger has lifted. If another edit cuts in, such as Undo, a swap or a key on another handle, that edit and all before it stay.

- Proved: whatever fingers land on the handles and the thermostat, slide and lift, so long as one is always down and nothing else cuts in, an interruption puts back the landscape and the procedure. Whether there's anything to undo or redo is as it was too (workbench.stet). What a touch keeps to go back to is from before its first finger (touch.stet).
- Only tested: that the moment goes back and the run plays on, which steps Undo and Redo then reach, and that a slider ignores a finger while the page scrolls (touch.tests, playback.tests).

**A canceled drag changes nothing.** If Undo or a second finger cuts into a drag of the temperature, Escape only takes back what came after that.

- Proved: if nothing else cuts into a drag of a handle or the temperature, Escape puts back the landscape and the procedure, however the pointer moves before or after. Whether there's anything to undo or redo is as it was too. With no drag under way, Escape changes nothing (workbench.stet).
- Only tested: which steps Undo and Redo then reach, that the slider's thumb goes back and stays there, and that a challenge isn't ticked off.

These are proved too:

- From R, the product that's named as the early leader has the lower way over in the first stage, and the winner has the deeper valley. A catalyst takes as much off the climb back as off the climb forward (race.stet, verdict.stet).
- Pulling one handle moves no other, apart from a hill's own catalyst, and leaves the procedure alone. Setting the temperature moves no handle (workbench.stet).
- A challenge has one stage from R, with the catalysts in, and whatever is locked stays as it began, even through Undo and Redo. So B always wins in the impossible one (workbench.stet).
- A link reads back as it was written, procedure and all (link.stet).
- No dot is made or lost (swarm.stet). When the dots are set out afresh, for a new start or with reduced motion, the page checks each time that there are a hundred.

These are only tested:

- The rates and the equilibrium's formula, against figures that were worked out separately.
- The amounts over time, the equilibrium, the high points, who's ahead at each time and the wait for equilibrium, against a plain model that has its own rates and steps the rate equations (plain_chemistry.tests). That's done on generated landscapes, on evenly spread ones, and at the extremes. The same landscapes check that the curves end at the equilibrium, and agree with the named leader, the winner and the time of overtaking. The amounts, who's ahead, the first overtaking and the wait are also checked through thousands of procedures, from each start.
- Long sessions of drags, keys, heat, Escape, Undo, Redo, examples, challenges, swaps and edits of the procedure, against a plain list of versions (plain_bench.tests).
- That the other five challenges can be solved.
- All that the page draws, says and does. Page tests read back the figures, curves, heaps and explanations, and try dragging, touch, keys, interrupted gestures, scrolling, Undo, locks and a phone's layout. Four of them hold the page to the plain models, over 24 landscapes and three long sessions (bench.tests).

site/test/focus_rings.py checks, from screenshots, that both sliders' focus rings are whole, and seamless_ground.py that no line runs across the ground. They need Python 3.

The page runs as JavaScript, so site/test/as_javascript.sh runs every test that has no page again as JavaScript, in Node. That can't compile a test that generates a `Setup`, so generate a `Sketch` instead (helpers.tests).

## The code

It's all in site/src, where each file's tests and styles are beside it.

| | |
|-|-|
| Chemistry | landscape, kinetics, mixture, procedure, experiment, instant, verdict, race |
| Words | figures, story, adjustment, examples, challenges, link |
| Geometry | terrain, timeline, markers, swarm |
| State | workbench, tags, touch, bench, playback, address |
| Views | app, toolbar, lessons, quest, room, diagram, handles, molecules, swaps, coach, slider, thermostat, chart, flask, stages, results, rates |

The page uses Stet's look, icons, tabs, toasts, tooltips, shortcuts, data table and undo. It leaves extra/gestures, which is for panning and zooming a whole picture, and widgets/range_slider, which has two thumbs where these sliders need one. The stages are a list of small forms in a fixed order, with nothing to sort or filter, so they don't use the data table.
