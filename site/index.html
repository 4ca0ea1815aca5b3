<!doctype html>
<html lang="en" class="dark">
<head>
  <meta charset="utf-8">
  <meta name="viewport" content="width=device-width, initial-scale=1">
  <title>Open Water for Belugas</title>
  <meta name="description" content="A puzzle about sea ice. Cut slabs loose for the tide to carry off, and open a chain of breathing holes for a trapped pod.">
  %SCRIPTS%
  %STYLES%
</head>
<body></body>
</html>
