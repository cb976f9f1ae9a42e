<!doctype html>
<html lang="en">
<head>
  <meta charset="utf-8">
  <meta name="viewport" content="width=device-width, initial-scale=1">
  <title>Home After Midnight</title>
  <meta name="description" content="Sneak up a creaky staircase before dawn, or be the parent who moves the cat.">
  <link rel="icon" href="/moon.svg">
  %SCRIPTS%
  %STYLES%
</head>
<body></body>
</html>
