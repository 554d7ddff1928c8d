<!doctype html>
<html lang="en">
<head>
  <meta charset="utf-8">
  <meta name="viewport" content="width=device-width, initial-scale=1">
  <title>Reducing a Quadratic Form</title>
  <meta name="description" content="Gauss reduction of a binary quadratic form, step by step, in the tiled upper half-plane.">
  %SCRIPTS%
  %STYLES%
</head>
<body></body>
</html>
