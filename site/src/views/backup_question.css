section { margin-top: 0.8rem; }
h3 { margin: 0 0 0.3rem; font-size: 0.85rem; }
section p { margin: 0; }
span { overflow-wrap: anywhere; }
strong { flex: none; }
