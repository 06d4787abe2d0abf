<!doctype html>
<html lang="en">
<head>
  <meta charset="utf-8">
  <meta name="viewport" content="width=device-width, initial-scale=1">
  <title>Two Piano Fingerings Combined</title>
  <meta name="description" content="Compare two editions’ fingerings for one child’s hand, and print the best of both.">
  %SCRIPTS%
  %STYLES%
</head>
<body></body>
</html>
