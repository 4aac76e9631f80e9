<!doctype html>
<html lang="en">
<head>
  <meta charset="utf-8">
  <meta name="viewport" content="width=device-width, initial-scale=1">
  <meta name="description" content="Halt every wagon in the valley with one horn, and get the hay past the giant’s cat.">
  <meta name="theme-color" content="#241c2e">
  <title>Hay Past the Cat</title>
  %SCRIPTS%
  %STYLES%
</head>
<body></body>
</html>
