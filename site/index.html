<!doctype html>
<html lang="en">
<head>
  <meta charset="utf-8">
  <meta name="viewport" content="width=device-width, initial-scale=1">
  <title>Guest List Vendor Budget</title>
  <meta name="description" content="A wedding's guest list and vendors, and what one more guest really costs.">
  %SCRIPTS%
  %STYLES%
</head>
<body></body>
</html>
