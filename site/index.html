<!doctype html>
<html lang="en">
<head>
  <meta charset="utf-8">
  <meta name="viewport" content="width=device-width, initial-scale=1">
  <meta name="description" content="Telling two slices of bacon apart is easy. How many thicknesses can you name when you see just one?">
  <link rel="icon" href="/icon.svg">
  <title>Name That Slice</title>
  %SCRIPTS%
  %STYLES%
</head>
<body></body>
</html>
