.meadow { position: absolute; inset: 0; width: 100%; height: 100%; stroke-linecap: round; stroke-linejoin: round }
.meadow * { transition: fill 1.2s, opacity 1.2s, transform 1.2s ease-in-out }

.winter { --sky: #c9d6e6; --far: #e4ebf3; --near: #f7fafc; --leaves: #fff0; --mote: white; --sun: 470px, 56px }
.autumn { --sky: #f9dcab; --far: #d9b36a; --near: #c9bb68; --leaves: #dd7a32; --mote: #d2642c; --sun: 320px, 38px }
.spring { --sky: #c8e8f2; --far: #a9d190; --near: #bfe094; --leaves: #f7c3d2; --mote: #fbd9e4; --sun: 160px, 56px }

.sky { fill: var(--sky) }
.sun { fill: #fff3b8; transform: translate(var(--sun)) }
.cloud { fill: #fffc }
.far-hill { fill: var(--far) }
.near-hill { fill: var(--near) }
.leaves { fill: var(--leaves) }
.barn { fill: #b8493c }
.roof, .door, .fence, .bough { fill: none }
.roof { stroke: #5a3d28; stroke-width: 6 }
.door { stroke: #fff3df; stroke-width: 2 }
.fence { stroke: #b99668; stroke-width: 4 }
.bough { stroke: #6f4e34; stroke-width: 8 }

.mote { fill: var(--mote); opacity: 0; animation: rise 11s linear infinite }

.forward .mote { animation-direction: reverse }

@keyframes rise {
  10%, 90% { opacity: .9 }
  50% { translate: 26px -150px }
  to { translate: -8px -305px }
}
