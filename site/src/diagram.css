/* The rates are in a band of bedrock under the picture, where no handle can cover them. */
#diagram {
  --axis-width: 2.1rem;
  --bedrock: light-dark(#9dbd9c, #1f3329);
  position: relative;
  container-type: inline-size;
  height: clamp(22.5rem, 100dvh - 27.3rem, 32rem);
  margin-bottom: 2.3rem;
  background: linear-gradient(light-dark(#cfe6f7, #101d33), light-dark(#fdf6e6, #263149) 75%);
  box-shadow: 0 2.3rem var(--bedrock);
  user-select: none;
}

svg, .heat, .frost {
  position: absolute;
  inset: 0;
  width: 100%;
  height: 100%;
}

/* The sky takes on the temperature. */
.heat { background: linear-gradient(light-dark(#ffb38a, #3a1420), light-dark(#ffe9a8, #7a3a1c) 75%) }
.frost { background: linear-gradient(light-dark(#9cc2f0, #060d24), light-dark(#eaf5ff, #1b3c66) 75%) }

path { vector-effect: non-scaling-stroke }

/* The picture may end partway through a pixel, so the ground spills over, or the sky would show. */
svg { overflow: visible }
.ground { stroke-width: 2px }

.summit { stop-color: light-dark(#e4ecc9, #5b7560) }
.meadow { stop-color: light-dark(#bdd6ab, #35513f) }
.bedrock { stop-color: var(--bedrock) }

.skyline {
  fill: none;
  stroke: light-dark(#39573f, #a9ceab);
  stroke-width: 3px;
}

.cut-away { fill: color-mix(in srgb, var(--catalyst) 10%, transparent) }

.uncatalyzed {
  fill: none;
  stroke: var(--catalyst);
  stroke-width: 1.5px;
  stroke-dasharray: 5 4;
}

.contour { stroke: light-dark(#1d2b2418, #ffffff14) }

.mark, .axis-name {
  position: absolute;
  left: 0.5rem;
  color: light-dark(#3d4d47, #b9c6c4);
  font-size: 0.7rem;
}

.mark {
  left: 0;
  width: var(--axis-width);
  padding-inline: 0.3rem;
  border-radius: 0 4px 4px 0;
  background: color-mix(in srgb, var(--card) 75%, transparent);
  text-align: end;
  translate: 0 -50%;
}

.axis-name { top: 0.35rem; font-weight: 600 }

@media (width < 60rem) {
  #diagram { height: clamp(22rem, 50vw, 25rem) }
}

@media (width < 34rem) {
  #diagram { --axis-width: 1.5rem }
  .mark { padding-inline: 0 0.2rem }
  .axis-name { left: 0.2rem; max-width: 4.1rem; font-size: 0.65rem; line-height: 1.1 }
}
