.scene { display: block; flex: 1 1 auto; width: 100%; max-height: max(19rem, 42vh); min-height: 0 }

.level { stroke: var(--ours); stroke-opacity: 0.14; stroke-dasharray: 2 4 }
.sensible { stroke: var(--right); stroke-width: 1.5; stroke-dasharray: 7 5 }

.sensible-label, .country { font-family: var(--font-heading); text-anchor: middle }
.sensible-label { fill: var(--right); font-size: 15px; font-style: italic }

.country {
  fill: #22381c;
  font-size: 16px;
  font-weight: 700;
  letter-spacing: 0.16em;
  text-transform: uppercase;
}

/* On a phone the margins are cropped, to make the poles larger. */
@media (max-width: 34rem) {
  .scene { width: 106%; max-width: none; margin-left: -3% }
}
