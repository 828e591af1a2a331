<!doctype html>
<html lang="en">
<head>
  <meta charset="utf-8">
  <meta name="viewport" content="width=device-width, initial-scale=1">
  <title>Any Outline a Ruby</title>
  <meta name="description" content="Draw a closed shape, and it is cut into a faceted gem that flashes under your lamp.">
  %SCRIPTS%
  %STYLES%
</head>
<body></body>
</html>
