<!doctype html>
<html lang="en">
<head>
  <meta charset="utf-8">
  <meta name="viewport" content="width=device-width, initial-scale=1">
  <title>Dolphin in the Flooded Forest</title>
  <meta name="description" content="A puzzle: raise and lower the river, so that a pink dolphin can reach her calf.">
  <meta name="theme-color" content="#09292f">
  <link rel="icon" href="/icon.svg">
  %SCRIPTS%
  %STYLES%
</head>
<body></body>
</html>
