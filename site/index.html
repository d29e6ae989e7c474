<!doctype html>
<html lang="en">
<head>
  <meta charset="utf-8">
  <meta name="viewport" content="width=device-width, initial-scale=1">
  <meta name="description" content="Matches two drawings of dye molecules atom by atom, and tells another drawing from another compound.">
  <title>Two Molecules Compared</title>
  %SCRIPTS%
  %STYLES%
</head>
<body></body>
</html>
