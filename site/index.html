<!doctype html>
<html lang="en">
<head>
  <meta charset="utf-8">
  <meta name="viewport" content="width=device-width, initial-scale=1">
  <title>The Mirror You Implied</title>
  <meta name="description" content="Draw freehand, and the page finds the symmetry that you were aiming for.">
  %SCRIPTS%
  %STYLES%
</head>
<body></body>
</html>
