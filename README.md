# Reaction Energy Hills

A web page for chemistry students, which shows that a fast reaction isn't the same as a favorable one. A reactant R sits in a valley, with a hill between it and each of two products, A and B. Pull the hills and valleys, and watch which product forms first and which wins in the end.

It's written in Stet, whose pages are experimental, and it has only been tried in Chromium. It needs no server.

    stet run --watch    # serves it at http://127.0.0.1:8080, with Node 22.15 or later
    stet prove          # proves the claims
    stet test           # runs the tests, some of them in Chromium
    stet release        # writes the site to site/dist

## Using it

- **Drag** a hill, a valley or a catalyst up or down, and set the temperature. With a keyboard, Tab to a handle and use the arrows, Page Up, Page Down, Home and End. Escape cancels a drag, and Ctrl+Z undoes one.
- **Play** the run, or drag across the chart, to see the flask at any moment. A hundred dots follow it over the hills.
- **Explore** has six examples. **Challenges** has six puzzles that lock some of the controls, and one of them is impossible. The browser remembers which you've solved.
- The address holds the landscape, so it outlasts a reload and can be shared. It doesn't hold the open challenge.

## The model

The reaction is A ⇌ R ⇌ B. Every step is first order, and the flask starts as pure R. Heights are free energies from −50 to 100 kJ/mol, in whole numbers, and don't change with the temperature, which goes from −80 to 200 °C. Rates come from the Eyring equation, and amounts from the exact solution of the rate equations. The dots show the net flow and not every crossing, and take a moment to catch up. The butadiene example's heights are fitted to textbook yields, and aren't measurements.

Where the brief is silent:

- A handle stops at its limit, and doesn't push its neighbor along. A hill may be level with a valley.
- A catalyst follows its hill, and lowers it by less if it would otherwise go below a valley.
- The early leader is the product with the lower climb, and the winner is the one with the deeper valley. Either can be a tie. If R is deeper than both, the page still names the winner, and says that neither product is favorable.

## The rules, and how they're checked

These are proved, for every input:

- **A hill is never below either valley beside it,** with or without its catalyst. No code can make a landscape that breaks this, even from an edited link (landscape.stet).
- **A mixture's three amounts are never negative, and total exactly 100%,** counted in tenths of a percent, whatever the floats behind them. Once the floats are in whole billionths, rounding never puts the smaller product ahead or splits a tie (mixture.stet). That conversion, and printing the amounts, are only tested.
- **Moving a hill or a catalyst never changes the equilibrium mixture or its winner** (verdict.stet). The flask at the end of the time axis holds that same mixture (timeline.stet).
- The product that's named as the early leader has the lower way over, and the winner has the deeper valley. A catalyst takes as much off the climb back as off the climb forward (verdict.stet).
- Pulling one handle moves no other, apart from a hill's own catalyst (landscape.stet).
- No dot is made or lost (swarm.stet).
- While A isn't winning, no move that the impossible challenge allows can make it win (challenges.stet).

These are only tested:

- The rates and the equilibrium's formula, against figures that were worked out separately.
- The amounts over time, against a plain model that steps the rate equations, on generated landscapes and at the extremes. The same landscapes check that the curves end at the equilibrium, and agree with the named leader, the winner and the time of overtaking.
- That a handle can go all the way to its limit, that a link reads back as it was written, and that the other five challenges can be solved.
- All that the page draws, says and does. Page tests read back the figures, curves, heaps and explanations, and try dragging, touch, keys, interrupted gestures, Undo, locks and a phone's layout.

## The code

It's all in site/src, where each file's tests and styles are beside it.

| | |
|-|-|
| Chemistry | landscape, kinetics, mixture, verdict |
| Words | figures, story, adjustment, examples, challenges, link |
| Geometry | terrain, timeline, swarm |
| State | bench, playback, address |
| Views | app, toolbar, lessons, quest, diagram, handles, molecules, coach, thermostat, chart, flask, results, rates |

The page uses Stet's look, icons, tabs, toasts, tooltips, shortcuts, data table and undo. It leaves extra/gestures, which is for panning and zooming a whole picture, and widgets/range_slider, which has two thumbs where these sliders need one.
