@import "stet/look";
@import "./arrangements.css";

@palette { color: #e8b64c; gray: warm }

:root {
  --font-heading: "Iowan Old Style", "Palatino Linotype", Palatino, Georgia, "Liberation Serif", serif;
  --cloth: #261b17;
  --paper: #f7edd8;
  --faded: #c0ad96;
  --straw: #e8b64c;
  --sound: #a5d37c;
  --weak: #ff8f78;
}

body { background: var(--cloth) }

.dye-red { --dye: #de5d48 }
.dye-gold { --dye: #e6bb55 }
.dye-blue { --dye: #659fd6 }
.dye-green { --dye: #7fb464 }
.dye-white { --dye: #eee3cd }

.page { background: var(--cloth); color: var(--paper) }
.lost { display: grid; flex: 1; gap: 1.5rem; place-content: center; justify-items: center }
