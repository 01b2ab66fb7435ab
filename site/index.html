<!doctype html>
<html lang="en">
<head>
  <meta charset="utf-8">
  <meta name="viewport" content="width=device-width, initial-scale=1">
  <meta name="description" content="Wrap a year of sunlight around your sleep and work, and see how much of it is yours in two places.">
  <title>The Daylight You Get</title>
  %SCRIPTS%
  %STYLES%
</head>
<body></body>
</html>
