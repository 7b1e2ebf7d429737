.leaf {
  flex: none;
  width: var(--leaf-size, 1.5rem);
  height: var(--leaf-size, 1.5rem);
  color: var(--tint, var(--primary));
  overflow: visible;
  vertical-align: middle;
}

.blade { fill: currentColor; }

.veins {
  fill: none;
  stroke: color-mix(in oklab, currentColor 55%, black);
  stroke-width: 0.8;
  stroke-linecap: round;
  stroke-linejoin: round;
}

.needles .veins { stroke: currentColor; stroke-width: 1.6; }

.is-abundant { scale: 1.08; }
.is-common { scale: 0.94; }
.is-occasional { scale: 0.82; }
.is-rare { scale: 0.72; }

.tint-0 { --tint: light-dark(#2f7a57, #5fb98c); }
.tint-1 { --tint: light-dark(#dc8a22, #eba548); }
.tint-2 { --tint: light-dark(#c8492f, #e5735a); }
.tint-3 { --tint: light-dark(#4f8a35, #7fba62); }
.tint-4 { --tint: light-dark(#9a6a36, #c4935c); }
.tint-5 { --tint: light-dark(#8d9a2b, #b3c04d); }

/* Evergreens stay green. */
.needles { --tint: light-dark(#1f6b5a, #62bfa8); }
.needles:is(.tint-1, .tint-3, .tint-5) { --tint: light-dark(#3f7d3a, #84c47a); }

.leaves {
  --leaf-size: 1.4rem;
  display: flex;
  flex-wrap: wrap;
  align-items: center;
  justify-content: end;
}

.leaves .leaf { margin-inline-start: -0.15rem; }
.leaves small { margin-inline-start: 0.2rem; color: var(--muted-foreground); }
