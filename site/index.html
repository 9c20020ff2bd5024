<!doctype html>
<html lang="en">
<head>
  <meta charset="utf-8">
  <meta name="viewport" content="width=device-width, initial-scale=1">
  <title>The Lunch Tin Clockwork</title>
  <meta name="description" content="A running model of Mumbai’s lunch deliveries, where trains mesh like gears and every arrival adds to a mosaic.">
  %SCRIPTS%
  %STYLES%
</head>
<body></body>
</html>
