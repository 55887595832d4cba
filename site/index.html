<!doctype html>
<html lang="en">
<head>
  <meta charset="utf-8">
  <meta name="viewport" content="width=device-width, initial-scale=1">
  <title>Why Did I Get This</title>
  <meta name="description" content="Follow mail through aliases, groups, forwarding rules and catch-alls, to see who gets it and who never does.">
  <link rel="icon" href="/icon.svg">
  %SCRIPTS%
  %STYLES%
</head>
<body></body>
</html>
