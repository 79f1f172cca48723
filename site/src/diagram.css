#stage {
  --bedrock: light-dark(#9dbd9c, #1f3329);
  position: relative;
  height: clamp(23rem, 100dvh - 25rem, 32rem);
  background: linear-gradient(light-dark(#cfe6f7, #101d33), light-dark(#fdf6e6, #263149) 75%);
  user-select: none;
}

svg, .heat, .frost {
  position: absolute;
  inset: 0;
  width: 100%;
  height: 100%;
}

/* The sky takes on the temperature. */
.heat { background: linear-gradient(light-dark(#ffb38a, #3a1420), light-dark(#ffe9a8, #7a3a1c) 75%) }
.frost { background: linear-gradient(light-dark(#9cc2f0, #060d24), light-dark(#eaf5ff, #1b3c66) 75%) }

path { vector-effect: non-scaling-stroke }

.summit { stop-color: light-dark(#e4ecc9, #5b7560) }
.meadow { stop-color: light-dark(#bdd6ab, #35513f) }
.bedrock { stop-color: var(--bedrock) }

.skyline {
  fill: none;
  stroke: light-dark(#39573f, #a9ceab);
  stroke-width: 3px;
}

.uncatalyzed {
  fill: color-mix(in srgb, var(--catalyst) 10%, transparent);
  stroke: var(--catalyst);
  stroke-width: 1.5px;
  stroke-dasharray: 5 4;
}

.contour { stroke: light-dark(#1d2b2418, #ffffff14) }

.mark, .axis-name {
  position: absolute;
  left: 0.5rem;
  color: light-dark(#3d4d47, #b9c6c4);
  font-size: 0.7rem;
}

.mark {
  left: 0;
  min-width: 2.1rem;
  padding-inline: 0.3rem;
  border-radius: 0 4px 4px 0;
  background: color-mix(in srgb, var(--card) 75%, transparent);
  text-align: end;
  translate: 0 -50%;
}

.axis-name { top: 0.35rem; font-weight: 600 }

@media (width < 60rem) {
  #stage { height: clamp(22rem, 50vw, 25rem) }
}

/* The rates move to a band of bedrock under the picture, where the valleys can't cover them. */
@media (width < 44rem) {
  #stage { margin-bottom: 2.3rem; box-shadow: 0 2.3rem var(--bedrock) }
}

@media (width < 34rem) {
  .axis-name { max-width: 4.5rem; line-height: 1.1 }
}
