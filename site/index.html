<!doctype html>
<html lang="en">
<head>
  <meta charset="utf-8">
  <meta name="viewport" content="width=device-width, initial-scale=1">
  <title>Reaction Energy Hills</title>
  <meta name="description" content="Pull the hills and valleys of a reaction's energy diagram, and watch which product forms first and which wins in the end.">
  %SCRIPTS%
  %STYLES%
</head>
<body></body>
</html>
