<!doctype html>
<html lang="en">
<head>
  <meta charset="utf-8">
  <meta name="viewport" content="width=device-width, initial-scale=1">
  <title>Steering a Skipping Stone</title>
  <meta name="description" content="Tilt a spinning stone between skips, and carve across a reservoir on the wakes of boats.">
  <meta name="theme-color" content="#0c1626">
  <link rel="icon" href="/icon.svg">
  %SCRIPTS%
  %STYLES%
</head>
<body></body>
</html>
