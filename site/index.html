<!doctype html>
<html lang="en">
<head>
  <meta charset="utf-8">
  <meta name="viewport" content="width=device-width, initial-scale=1">
  <meta name="description" content="Outline a workout as nested rounds, time it to the second, and shorten it to fit a session.">
  <link rel="icon" href="/icon.svg">
  <title>Rounds Within Rounds</title>
  %SCRIPTS%
  %STYLES%
</head>
<body></body>
</html>
