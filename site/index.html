<!doctype html>
<html lang="en">
<head>
  <meta charset="utf-8">
  <meta name="viewport" content="width=device-width, initial-scale=1">
  <title>Draw a Hit's Career</title>
  <meta name="description" content="Draw a song's climb up the chart, and hear your loops arranged into a whole track.">
  <link rel="icon" href="/record.svg">
  %SCRIPTS%
  %STYLES%
</head>
<body></body>
</html>
