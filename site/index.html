<!doctype html>
<html lang="en">
<head>
  <meta charset="utf-8">
  <meta name="viewport" content="width=device-width, initial-scale=1">
  <meta name="description" content="Zigzag a trail up a mountain, and see whether hikers and rain respect it.">
  <meta name="theme-color" content="#16241f">
  <link rel="icon" href="/icon.svg">
  <title>The Switchback Builder</title>
  %SCRIPTS%
  %STYLES%
</head>
<body></body>
</html>
