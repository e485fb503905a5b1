.dates { align-items: start; }

/* This is tight enough that a laptop shows Save, even below a guarantee and its note. */
:global(form):has(> .dates) { gap: 0.5rem; }
:global(form):has(> .dates) > :global(h2) { margin-bottom: 0; }
