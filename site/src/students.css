.leg, .arm, .face { fill: none; stroke-linecap: round; stroke-linejoin: round; }
.leg { stroke: light-dark(#2c3d5c, #8195bd); stroke-width: 12; transform-origin: 0 -44px; }
.arm { stroke-width: 10; }
.arm.near { transform-origin: 13px -84px; }
.arm.far { transform-origin: -12px -84px; }
.face { stroke: #241a18; stroke-width: 3.5; }

.running { animation: lope 0.2s infinite alternate ease-out; }
.running :is(.leg, .arm) { animation: swing 0.2s infinite alternate ease-in-out; }
.running :is(.leg.far, .arm.near) { animation-direction: alternate-reverse; }

.cheering { animation: hop 0.35s var(--beat) 10 alternate ease-out; }
.cheering .arm.near { rotate: -110deg; }
.cheering .arm.far { rotate: 110deg; }

@keyframes lope { from { transform: rotate(9deg); } to { transform: translateY(-9px) rotate(9deg); } }
@keyframes swing { from { rotate: -55deg; } to { rotate: 55deg; } }
@keyframes hop { to { transform: translateY(-16px); } }

.portrait { flex: none; width: 1.75rem; height: 1.75rem; }
