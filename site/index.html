<!doctype html>
<html lang="en">
<head>
  <meta charset="utf-8">
  <meta name="viewport" content="width=device-width, initial-scale=1">
  <title>Painting with Coffee Rings</title>
  <meta name="description" content="Paint with spills, drips and the bottom of a cup, and watch them dry into rims and tide lines.">
  <link rel="icon" href="/ring.svg">
  %SCRIPTS%
  %STYLES%
</head>
<body></body>
</html>
