<!doctype html>
<html lang="en">
<head>
  <meta charset="utf-8">
  <meta name="viewport" content="width=device-width, initial-scale=1">
  <meta name="description" content="A puzzle: cross a few grass cords until every section of the bridge can carry the procession.">
  <meta name="theme-color" content="#261b17">
  <link rel="icon" href="/icon.svg">
  <title>Twist the Grass Cable</title>
  %SCRIPTS%
  %STYLES%
</head>
<body></body>
</html>
