@import "stet/look";

@palette { color: #35604f; gray: warm }

:root {
  --font-heading: "Iowan Old Style", "Palatino Linotype", Palatino, Georgia, "Liberation Serif", serif;
  --card-radius: 14px;
  --paper: light-dark(#f8f5ee, #151412);
}

body { background: var(--paper); }

.page { display: grid; grid-template-columns: minmax(0, 1fr); gap: 1rem; max-width: 100rem; margin: auto; padding: 1rem 1.5rem 1.5rem; }
