<!doctype html>
<html lang="en">
<head>
  <meta charset="utf-8">
  <meta name="viewport" content="width=device-width, initial-scale=1">
  <title>Marbles on the Kitchen Coaster</title>
  <meta name="description" content="A logic puzzle. Work out the height of every post in a marble track from where the test marbles turned back.">
  <link rel="icon" href="marble.svg">
  %SCRIPTS%
  %STYLES%
</head>
<body></body>
</html>
