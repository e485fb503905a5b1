.dates { align-items: start; }
