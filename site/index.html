<!doctype html>
<html lang="en">
<head>
  <meta charset="utf-8">
  <meta name="viewport" content="width=device-width, initial-scale=1">
  <meta name="description" content="Draw the shortest walk through a dark hall that makes every tilted gold tile flash toward a seated visitor.">
  <meta name="theme-color" content="#0b0910">
  <link rel="icon" href="/icon.svg">
  <title>Carry the Candle Through</title>
  %SCRIPTS%
  %STYLES%
</head>
<body></body>
</html>
