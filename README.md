# Reaction Energy Hills

This is a web page for chemistry students, which shows that a fast reaction isn't the same as a favorable one. A reactant R sits in a valley, with a hill between it and each of two products, A and B. You pull the hills and valleys, and watch which product forms first and which wins in the end.

## Try it

You need Stet, and Node 22.15 or later. Run this in the project's folder:

    stet run --watch

1. Open <http://127.0.0.1:8080/?hills=-20_65_65_0_80_80_-30_25>, and let it play for nine seconds. The page says "A forms first, but B wins in the end." At equilibrium, the flask holds 1.7% A, 0.0% R and 98.3% B.
2. Press **Swap hills**, under the diagram. Hill A goes from 65 to 80 kJ/mol, and hill B from 80 to 65.
3. The page now says "B forms first, and wins in the end too", since B forms 420 times as fast as A. Yet the flask still holds 1.7% A, 0.0% R and 98.3% B. The hills decide how fast, and the valleys decide how far.

Stet's pages are experimental, and this one has only been tried in Chromium.

## What's proved, in short

It's proved that a hill is never below a valley beside it, and that the printed amounts are never negative and total exactly 100%. It's also proved that moving a hill or a catalyst never changes the equilibrium mixture or its winner.

The chemistry is only tested: no proof says that the formulas for the rates, the amounts over time or the equilibrium are right. The screen is only tested too. That covers what's drawn and said, and that a click, a key or a drag makes the change that it should.

## Using it

- **Drag** a hill, a valley or a catalyst up or down, and set the temperature. With a keyboard, Tab to a handle and use the arrows, Page Up, Page Down, Home and End. Ctrl+Z undoes a change.
- **Swap hills** and **Swap valleys**, in Explore, trade A's height for B's.
- **Play** the run, or drag across the chart, to see the flask at any moment. A hundred dots follow it over the hills.
- **The procedure** carries one flask, of pure R, A or B, through up to four stages. Each has its own temperature, and has the catalysts in or out. Choose a stage to pause at its end, and the thermostat then sets that stage.
- **Explore** has seven examples. **Challenges** has six puzzles, one of which is impossible, and the browser remembers which you've solved.
- **Copy link** copies the landscape and the procedure that are on show.

## The rules

Each rule says what's proved of it, for every input, and what's only tested. The points under "Where the brief is silent" are choices that SPEC.md left open, and are only tested. The proofs about Undo and Redo rely on what Stet's undo library claims of itself. It keeps the last 1,000 steps.

### Heights

Heights are free energies from −50 to 100 kJ/mol, in whole numbers. They don't change with the temperature, which goes from −80 to 200 °C.

**A hill is never below either valley beside it.** It may be level with one. A handle stops at its limit, and doesn't push its neighbor along.

- Proved: no swap, link or other code can break this, with or without a catalyst. Every landscape that keeps the rule is accepted, and a handle can reach every height that keeps it (landscape.stet). A higher energy has a higher place in the picture (terrain.stet).
- Proved: pulling one handle moves no other, apart from a hill's own catalyst, and leaves the procedure alone. Setting the temperature moves no handle (workbench.stet).
- Only tested: that the handles and the ground are drawn at those places, and that a handle follows the pointer.

Where the brief is silent:

- A catalyst follows its hill, and lowers it by less if it would otherwise go below a valley.
- A catalyst that's out can still be moved, and still stops a valley from rising above it.

### Rates and amounts

**The reaction is A ⇌ R ⇌ B, and every step is first order.** Rates come from the Eyring equation, and amounts from the exact solution of the rate equations. The butadiene example's heights are fitted to textbook yields, and aren't measurements.

- Proved: a catalyst takes as much off the climb back as off the climb forward (verdict.stet).
- Only tested: the rates and the equilibrium, against figures that were worked out separately. The amounts, high points, leads, overtaking and wait for equilibrium are held to a plain model that steps the rate equations (plain_chemistry.tests), on all sorts of landscapes. All but the high points are also checked through thousands of procedures.

**The displayed amounts are never negative, and total exactly 100%.** They're shown to a tenth of a percent. Where the products tie, the reactant takes up the rounding error of both.

- Proved: the three printed figures, read as text, have no minus sign and add up to 100.0%, whatever the unrounded amounts are (mixture.stet).
- Proved, if the unrounded amounts are ones that a flask could hold: the smaller product is never shown ahead, and tied products are shown equal. Rounding moves a product by at most 0.07 of a percentage point, and the reactant by at most 0.1001.
- Only tested: that the unrounded amounts are always such, and that the flask, the cards and the list of stages show those three figures. The chart's curves aren't rounded this way, and are tested to add up to its height within 0.016%.

**The equilibrium depends only on the valleys and the last stage's temperature, so changing a hill never changes its mixture or its winner.**

- Proved: any two runs that share those have the same amounts "At equilibrium", and the same winner (instant.stet, verdict.stet). The flask at the end of the time axis holds that mixture. The chart's band ends with that winner, or with a tie if the valleys are level (timeline.stet).
- Proved, whatever was done before: moving a hill or a catalyst, by key or by dragging, keeps the mixture and the winner. So does canceling that drag, or Undo straight after the move (workbench.stet, drag_proofs.stet).
- Only tested: that the amounts over time really settle there, and that the headline, the medal and the drawn band name that winner.

### Explanations

**The early leader is the product with the lower climb in the first stage, or the one that the flask starts as. The winner has the deeper valley.** Either can be a tie.

- Proved: from R, the products that are named as the early leader and the winner are those (race.stet, verdict.stet).
- Only tested: that the curves agree with them.

**An explanation gives each amount to the product that has it, in the run that's on show.** It names that product, and says last what would happen with no catalyst.

- Only tested: the words for each overtaking, and for what a leader reaches, are held to the plain model in 800 or more cases each (story.tests).

**A hint never says that nothing changes in a stage whose rates or amounts have changed.** If a hill or a catalyst leaves the rates of the stage on show alone, but changes the mixture that it's handed, the hint says both, and that the change came from earlier. It says so too if that change is too small to show. A handle that's pulled past its limit says why it stopped instead.

- Only tested: with every control, on more than 800 procedures (adjustment.tests).

Where the brief is silent:

- If R is deeper than both products, the page still names the winner, and says that neither is favorable.
- What an early leader is said to reach is the most that it has before it's overtaken.
- The band over the chart shows a tie while the products are within a thousandth of each other's amount, unless one is just passing the other. A lead that's too brief to see gets room for its letter.

### The procedure and the moment

The last stage runs on to equilibrium, and each other lasts from 1 to 999 ms, seconds, minutes, hours, days or years. A stage's temperature and catalysts take effect at once.

**Each stage begins with exactly the mixture that the one before ended with, and editing a stage never changes an earlier stage's amounts.**

- Proved: that holds of every run, to the last bit. Two runs on one landscape whose procedures agree up to a stage have the same amounts before it (experiment.stet).
- Proved: setting a stage's temperature, length or catalysts, or removing it, leaves the start and the earlier stages alone. Adding a stage or removing the last also changes the length of the one before it (procedure.stet). An edit in the list of stages leaves the landscape alone (workbench.stet).
- Only tested: that the full hills count where the catalysts are out, what the later stages are after an edit, which lengths are refused, and that the chart's lines join.

**The moment keeps to its stage, and the thermostat sets one stage alone.** The moment stays put if its stage grows longer or gets a new number. Equilibrium belongs to the last stage, so if Undo or Redo puts another after that, the moment goes to its own stage's new end. If the run plays on into another stage during a drag of the temperature, the thermostat shows the stage that's being dragged until it's let go. If Undo takes that stage away, the drag sets nothing.

- Proved: the moment is always within a stage that exists. After an edit it's at the same time in the same stage, or at that stage's end if it was cut off, or at equilibrium if its stage was removed or one was added. Undoing the removal of another stage gives its stage the old number again (instant.stet, workbench.stet, history_proofs.stet).
- Proved: the thermostat changes nothing but one stage's temperature. That's the stage in which its drag began, or with no drag, the stage on show (workbench.stet).
- Only tested: that the moment and a drag keep to their stages through any other Undo or Redo.

Where the brief is silent:

- A length counts once you press Enter or leave its field, as you do by putting a finger on anything that can be dragged. It's then a step of Undo before that drag, and stays if the touch is interrupted. One that's refused is replaced by the length that the stage still has. Its number and its unit are separate edits for Undo.
- Removing the last stage lets the one before it run on to equilibrium.
- Each stage gets an equal stretch of the chart, and of the time that Play takes. If there are several, a stage's label says "no catalyst" where a catalyst is set and that stage has it out.

### Swaps

**The same swap twice in a row gives back exactly the landscape that you began with, and swapping the valleys never changes how fast either product forms from R.** Each catalyst goes with its hill, in or out, and nothing else moves. So a swap that would put a hill or a catalyst below a valley beside it is refused, even if that catalyst is out, and changes nothing. The hint says whether the equilibrium moved, or which two heights are in the way.

- Proved: a swap moves just those heights, and is refused for just that reason (landscape.stet).
- Proved, whatever was done before: two swaps cancel out (history_proofs.stet). Swapping the valleys keeps the rate constants from R in every stage, and swapping the hills keeps the equilibrium mixture and its winner. The procedure and the moment stay. In a challenge, a swap does nothing (workbench.stet).
- Only tested: what the hint says, that the run plays on, that the address and Copy link follow, and where the buttons are (swaps.tests, adjustment.tests).

Where the brief is silent:

- Two hills are only alike, so that swapping them does nothing, if their catalysts are alike too.
- If the run is playing, and has already passed the end of the new time axis, it finishes there and then.

### Drags

**Escape cancels a drag of a handle or the temperature, and leaves no trace of it.** The control goes back to where it began, and the rest of that drag does nothing. If Undo or a second finger cuts into a drag of the temperature, Escape only takes back what came after that. With no such drag under way, Escape does nothing.

- Proved: if nothing else cuts in, Escape restores the landscape, the procedure, and whether there's anything to undo or redo, however the pointer moves before or after. With no drag under way, Escape changes nothing (drag_proofs.stet).
- Only tested: which steps Undo and Redo then reach, that the slider's thumb goes back and stays there, and that a challenge isn't ticked off.

**A touch that's interrupted, or turns into a scroll, changes nothing, however many fingers were down.** The heights and the temperatures go back to before the first finger landed on a handle or the thermostat. The moment, and whether the run is playing, go back to before the first landed on the chart or the time slider. Each of those two touches is over, and counts, once its own last finger has lifted. If another edit cuts in, such as Undo, a swap or a key on another handle, that edit and all before it stay.

- Proved: whatever fingers do on the handles and the thermostat, so long as one is always down and nothing else cuts in, an interruption restores all that Escape does (drag_proofs.stet). What a touch keeps to go back to is from before its first finger (touch.stet).
- Only tested: that the moment goes back and the run plays on, which steps Undo and Redo then reach, and that a slider ignores a finger while the page scrolls (touch.tests).

Where the brief is silent:

- If the browser takes the mouse away during a drag, the handle stays where it had got to.
- A swap ends any drag of a handle, even if it swaps nothing.

### Undo and the address

**Each drag, run of key presses on one control, swap or edit of the procedure is one step of Undo.** The chosen time is no part of it.

- Proved: one Undo takes back a handle's move, a swap or an edit of the procedure, and Redo repeats it. Redo always reverses an Undo, and Undo a Redo (history_proofs.stet). A swap that changes nothing doesn't alter whether there's anything to undo or redo (workbench.stet).
- Only tested: that each of several Undos goes back to exactly the right landscape and procedure. Long sessions with all of the controls are held to a plain list of versions (plain_bench.tests).

**The address holds your own landscape and procedure, from 0.3 seconds after each change, so they outlast a reload and can be shared.** It doesn't hold the chosen time. A link spells out the procedure after the heights, as in `~R~-80_in_1_hours~40_in`.

- Proved: a link reads back as it was written, procedure and all (link.stet).
- Only tested: that the address follows each change.

### Challenges

**A challenge has one stage from R, with the catalysts in, and whatever it locks stays as it began.**

- Proved: that holds even through Undo and Redo. So B always wins in the impossible one, and its goal is never met (scene.stet).
- Only tested: that the other five can be solved.

**A visit to Challenges leaves your own landscape, procedure and moment as they were.** Choosing Explore brings them back, paused. The address goes on holding your own, so a reload returns to Explore. If it's Undo or Redo that takes you out of a challenge, the challenge's time is kept, in stage 1, as far as that stage reaches.

- Proved: all three are kept, even if Undo or Redo steps into a challenge, and choosing Explore brings them back (workbench.stet).
- Only tested: that the run is then paused, and what the address holds.

**A drag ticks a challenge off only if the goal is met where that drag ends.** "Solved!" may show on the way. With several fingers on the handles and the thermostat, the drag ends when the last one lifts. A key counts at once, and a tick is never taken away.

- Only tested: with drags to drawn places, in each challenge that can be solved (quest.tests), and with two fingers (touch.tests).

### The picture

**No dot is made or lost.** The dots show the net flow and not every crossing. They take a moment to catch up, and hop to their new valleys after a drag or a swap.

- Proved: no hop changes their number (swarm.stet). When they're set out afresh, for a new start or with reduced motion, the page checks each time that there are a hundred.
- Only tested: where they're drawn.

**Nothing on the chart hides another substance.** Lines that run together take turns in front, so that their colors alternate, and markers that would touch stand side by side. Both stay at their true heights. A dashed line merges with the solid line of its own color, where a catalyst makes no difference.

- Proved: two markers whose amounts are less than 11 percentage points apart are placed side by side (markers.stet).
- Only tested, in ten landscapes with one stage: that this keeps them apart on the screen, and that each line's color is on top somewhere in every tenth of the axis (chart.tests).

**No handle covers a rate or a figure on the axis.**

- Only tested: at every tenth height, at ten widths from 320 to 1920 pixels (handles.tests).

**A swap, or a change of a height or the temperature, leaves the diagram and the Swap buttons where they are.** The words above them always have room for their longest form, in a challenge too. A page that's scrolled to its foot doesn't get shorter until it's scrolled back.

- Only tested: in each example and challenge, at 14 widths, with mouse and touch (diagram.tests). That scroll bars don't come and go was checked by hand.

## Working on it

    stet prove          # proves the claims
    stet test           # runs the tests, some of them in Chromium; --scripts adds those in site/test
    stet release        # writes the site to site/dist, which needs only a plain file server

The code is all in site/src, where each file's tests and styles are beside it.

| | |
|-|-|
| Chemistry | landscape, kinetics, mixture, procedure, experiment, instant, verdict, race |
| Words | figures, story, adjustment, examples, challenges, link |
| Geometry | terrain, timeline, markers, swarm |
| State, as plain values | scene, tags, history, drags, touch, workbench |
| State, in the page | bench, playback, address |
| Proofs, which the page never calls | drag_proofs, history_proofs |
| Views | app, toolbar, lessons, quest, room, diagram, handles, molecules, swaps, coach, draggable, slider, thermostat, chart, flask, stages, results, rates |

- A control that can be dragged goes in a `Draggable`. What a lift, Escape and an interruption do to the workbench is all in `Drags.end`.
- The page tests share page_helpers.tests, and those in bench.tests hold the page to the plain models.
- site/test/focus_rings.py checks, from screenshots, that both sliders' focus rings are whole, and seamless_ground.py that no line runs across the ground. They need Python 3.
- The page runs as JavaScript, so site/test/as_javascript.sh runs every test that has no page again as JavaScript, in Node. That can't compile a test that generates a `Setup`, so generate a `Sketch` instead (helpers.tests).

The page uses Stet's look, icons, tabs, toasts, tooltips, shortcuts, data table and undo. It leaves extra/gestures, which is for panning and zooming a whole picture, and widgets/range_slider, which has two thumbs where these sliders need one. The stages have nothing to sort or filter, so they don't use the data table.
