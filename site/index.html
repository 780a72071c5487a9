<!doctype html>
<html lang="en">
<head>
  <meta charset="utf-8">
  <meta name="viewport" content="width=device-width, initial-scale=1, interactive-widget=resizes-content">
  <meta name="description" content="A waste sorting drill that finds the rule you really follow, and the things that break it.">
  <link rel="icon" href="icon.svg">
  <title>Which Bin Is It</title>
  %SCRIPTS%
  %STYLES%
</head>
<body></body>
</html>
