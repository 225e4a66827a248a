<!doctype html>
<html lang="en">
<head>
  <meta charset="utf-8">
  <meta name="viewport" content="width=device-width, initial-scale=1">
  <!-- Otherwise an iPhone guesses at links of its own, in the numbers that we leave without one. -->
  <meta name="format-detection" content="telephone=no">
  <title>Open Pantry</title>
  %SCRIPTS%
  %STYLES%
</head>
<body></body>
</html>
