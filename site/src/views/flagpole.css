.sliding {
  transition: translate 0.55s, rotate 0.55s;
  transition-timing-function: cubic-bezier(0.4, 0, 0.3, 1.3);
}

.tube { fill: #f4f1ea; stroke: #6d665e; stroke-width: 1 }
.collar { fill: #b98a22 }
.plinth { fill: #cfc5b4; stroke: #8d8070 }
.winch { fill: none; stroke: #5b4630; stroke-width: 2.2; stroke-linecap: round }
.uniform { fill: var(--side) }

.finial { fill: var(--side); stroke: var(--gold); stroke-width: 2.5 }
.height { fill: white; font-size: 16px; font-weight: 700; text-anchor: middle }

.flag { animation: flutter 2.3s ease-in-out infinite alternate }
.envelope { animation: bob 1.4s ease-in-out infinite alternate }

@keyframes flutter {
  from { transform: skewY(-3deg) }
  to { transform: skewY(5deg) scaleX(0.94) }
}

@keyframes bob { to { translate: 0 -2.5px } }
