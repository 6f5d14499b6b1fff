@import "stet/look";

@palette { color: #27436b; gray: warm }

:root {
  --font-heading: "Iowan Old Style", "Palatino Linotype", Georgia, "DejaVu Serif", serif;
  --font-typed: "American Typewriter", "Courier New", "Liberation Mono", monospace;
  --radius: 6px;
  --desk: #eadcc2;
  --paper: #fffaf0;
  --ink: #33271f;
  --faded: #6d5d4e;
  --blue: #27436b;
  --red: #b8322a;
  --green: #2f6b45;
  --lifted: 0 1px 2px #4a341c40, 0 6px 16px -8px #4a341c66;
}

body {
  min-height: 100dvh;
  color: var(--ink);
  background:
    repeating-linear-gradient(-45deg, var(--red) 0 18px, var(--paper) 0 30px, var(--blue) 0 48px, var(--paper) 0 60px)
      top / 100% 8px no-repeat,
    repeating-linear-gradient(90deg, #0000 0 5px, #7a5a2e08 0 7px),
    var(--desk);
}

:where(main, header, .offer) :is(h1, h2, h3, p) { margin: 0 }

/* Each parcel's color is light enough for its letter to be read in ink. */
[data-parcel="A"] { --parcel: #dd7054 }
[data-parcel="B"] { --parcel: #e9b44c }
[data-parcel="C"] { --parcel: #74a9c4 }
[data-parcel="D"] { --parcel: #8fb068 }
[data-parcel="E"] { --parcel: #bb8ab8 }
[data-parcel="F"] { --parcel: #f3b09c }
[data-parcel="G"] { --parcel: #52b3a1 }
[data-parcel="H"] { --parcel: #b58a5e }
[data-parcel="J"] { --parcel: #a3a5e3 }
[data-parcel="K"] { --parcel: #d3d271 }
[data-parcel="L"] { --parcel: #e27fa3 }
[data-parcel="M"] { --parcel: #98a1a5 }

/* A sheet of paper on the desk. */
.note {
  position: relative;
  display: grid;
  gap: 10px;
  padding: 14px 16px;
  border-radius: 3px;
  background: var(--paper);
  box-shadow: var(--lifted);

  & footer { display: flex; justify-content: end; gap: 8px }
}

:where(.note) h3 { font: 700 17px / 1.3 var(--font-heading) }

/* A question may name a friend's house. */
dialog.confirm { overflow-wrap: anywhere }
