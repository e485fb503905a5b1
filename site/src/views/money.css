.money { font-variant-numeric: tabular-nums lining-nums; white-space: nowrap; }
.cents { font-size: max(0.55em, 0.7rem); opacity: 0.75; }
