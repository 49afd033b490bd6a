.creature {
  display: block;
  width: 100%;
  overflow: visible;
  stroke-width: 1.6;
  stroke-linecap: round;
  stroke-linejoin: round;
  --outline: #4a3328;
}

.ink { --wool: #484863; --marks: #9a9abb; --spot: #eeeaf4; --patch: #b3aec6 }
.rust { --wool: #c8643a; --marks: #7f3419; --spot: #fff0d8; --patch: #e3a27c }
.honey { --wool: #f3c662; --marks: #b57d1e; --spot: #7c4a26; --patch: #cf9a62 }
.snow { --wool: #fffefa; --marks: #aaa79f; --spot: #5f5553; --patch: #bdb2ac }

.tint-0 { fill: #3f8f8a }
.tint-1 { fill: #d2504a }
.tint-2 { fill: #5b7fc7 }
.tint-3 { fill: #78a449 }
.tint-4 { fill: #a569b4 }

.wool, .skin, .horn, .scarf, .beard { stroke: var(--outline) }
.wool { fill: var(--wool) }
.skin { fill: #fdecd4 }
.horn { fill: #d9b48c }
.beard { fill: #f4f3f0 }
.hoof, .eye, .nose { fill: var(--outline) }
.nose { stroke: var(--outline) }
.spots { fill: var(--spot) }
.patch { fill: var(--patch) }
.pink { fill: #f2a79d }
.glint { fill: white }
.shadow { fill: #3b2a1426 }
.marks, .line, .ridges, .spectacles { fill: none; stroke: var(--outline); stroke-width: 1.3 }
.marks { stroke: var(--marks); stroke-width: 1.7 }
.ridges { stroke: #8d6845 }

/* Does face right and bucks left, so that a couple look at each other. */
.buck .figure { transform: translateX(140px) scaleX(-1) }

.trunk, .head, .beard, .spectacles { transition: transform 1.2s ease-in-out, opacity 1.2s }
.trunk { transform: translate(56px, 72px) }
.head { transform: translate(95px, 45px) }
.beard, .spectacles { opacity: 0 }

.old .head { transform: translate(97px, 52px) rotate(5deg) }
.old .spectacles, .old.buck .beard { opacity: 1 }

.newborn .trunk { transform: translate(56px, 81px) scale(.78) }
.newborn .head { transform: translate(88px, 59px) scale(1.02) rotate(-5deg) }

@media (prefers-reduced-motion: no-preference) {
  .creature g, .tail { animation-delay: inherit }
  .creature .eye { animation-name: blink; animation-duration: 6.3s; animation-iteration-count: infinite }
  .tail { transform-origin: -33px -8px; animation-name: wag; animation-duration: 5s; animation-iteration-count: infinite }
}

@keyframes blink { 0%, 96%, 100% { transform: none } 98% { transform: scaleY(.1) } }
@keyframes wag { 0%, 80%, 90%, 100% { rotate: 0deg } 85%, 95% { rotate: -22deg } }
