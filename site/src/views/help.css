.help { width: min(44rem, 100vw - 1rem); max-width: none }

h3 { margin: 1rem 0 0.3rem }
p, ol, ul { margin: 0 }
ol, ul { padding-left: 1.4rem }
ol { list-style: upper-roman }
ul { list-style: disc }
li + li { margin-top: 0.3rem }

.help :global(.sign) { display: inline; vertical-align: middle }
.help :global(.shortcuts) { display: block; columns: 13rem; column-gap: 2rem }
.help :global(.shortcuts > div) { padding-block: 0.15rem; break-inside: avoid }
