<!doctype html>
<html lang="en">
<head>
  <meta charset="utf-8">
  <meta name="viewport" content="width=device-width, initial-scale=1">
  <meta name="description" content="Enter a tune from each family, and hear how they can be played together.">
  <title>Two Tunes Get Married</title>
  %SCRIPTS%
  %STYLES%
</head>
<body></body>
</html>
