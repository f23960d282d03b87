.scene { position: relative; flex: 1 1 0; min-height: 13.5rem; background: var(--zenith) }

/* A woven band divides the gorge from the workbench. */
.scene::after {
  content: "";
  position: absolute;
  inset: auto 0 0;
  height: 5px;
  background: repeating-linear-gradient(115deg, #b5432f 0 14px, #d8a944 14px 20px, #2f7f7a 20px 34px, #e9dcc2 34px 40px);
}

/* A taller picture is cropped more at its sides, so extra height goes to plain sky. */
svg { position: absolute; bottom: 0; width: 100%; height: min(100%, max(25vw, 12rem)) }

.dawn { --zenith: #4a4a86; --horizon: #f9bd8f; --land: #4d4573; --sun: #fff1cf; --turf: #b9964e }
.noon { --zenith: #1f66a8; --horizon: #c5e5ee; --land: #38675c; --sun: #fffbe8; --turf: #b4ad4d }
.dusk { --zenith: #532a5c; --horizon: #f58b52; --land: #4a2445; --sun: #ffdc9a; --turf: #ad7239 }
.night { --zenith: #0d1433; --horizon: #45599a; --land: #141b3a; --sun: #e4ebff; --turf: #66694f; --door: #ffc766 }

hgroup {
  position: relative;
  display: grid;
  grid-template-columns: 1fr auto 1fr;
  gap: 0;
  align-items: center;
  padding: 0.7rem 1rem 0;
  color: #fff;
  text-align: center;
  text-shadow: 0 1px 6px var(--zenith);
}

h2 { grid-column: 2; margin: 0 0.5rem 0 0; font: 700 1.7rem/1.2 var(--font-heading) }
.story { grid-column: 1 / -1; margin: 0.1rem 0 0; color: inherit; font-size: 1rem; text-wrap: balance }
