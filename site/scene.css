/* The afternoon turns to sunset as the harbour nears. */
.stage {
  position: relative;
  overflow: hidden;
  background: var(--sky) linear-gradient(transparent 5%, #ffdf9e 82%);
  transition: background-color 4s;

  &.tusks { --sky: #58bcd8 }
  &.market { --sky: #62aed6 }
  &.old_town { --sky: #8c96d0 }
  &.fort { --sky: #c8709a }
  &.quay { --sky: #a8326b }
}

.scene { position: absolute; inset: 0; width: 100%; height: 100%; user-select: none }
.scene text { text-anchor: middle; font-weight: 800 }

.limb { fill: none; stroke: #6b3c24; stroke-linecap: round; stroke-linejoin: round }
.limb.far { stroke: #4a2817 }
.slogan { fill: #fff8e8; font-size: 12px; letter-spacing: 1px }

.paving {
  stroke: #664950;
  stroke-width: 23;
  stroke-linecap: round;
  stroke-dasharray: 56 29 36 29;
}

.footing { fill: #ffffff1f; stroke: #fff8e8; stroke-width: 2; stroke-opacity: 0.7 }

.left { --foot: #4fd6cf }
.right { --foot: #ffc63d }

.step {
  & path { fill: var(--foot); stroke: #231c26; stroke-width: 2; stroke-linejoin: round }
  & text { fill: #231c26; font-size: 18px }
  &.landed path { fill: #fff8e8 }
  &.slipped path { fill: #ff7a66 }
}

.fruit { stroke-width: 12; stroke-linecap: round; stroke-dasharray: 0 12 }
.water { fill: #287a94 }

@media (max-width: 46rem) and (orientation: portrait) {
  .scene { left: calc(-10% * var(--zoom)); width: calc(100% * var(--zoom)); max-width: none }
}

@media (prefers-reduced-motion: reduce) {
  .sunburst, .paving { display: none }
}
