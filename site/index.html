<!doctype html>
<html lang="en">
<head>
  <meta charset="utf-8">
  <meta name="viewport" content="width=device-width, initial-scale=1">
  <meta name="description" content="A sheep grazes her own ski run across a row of Icelandic turf roofs, live.">
  <link rel="icon" href="/buttercup.svg">
  <title>Sheep on the Gables</title>
  %SCRIPTS%
  %STYLES%
</head>
<body></body>
</html>
