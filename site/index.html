<!doctype html>
<html lang="en">
<head>
  <meta charset="utf-8">
  <meta name="viewport" content="width=device-width, initial-scale=1">
  <meta name="description" content="Launch a spinning top into a little house of rooms. Topple the pins, and let the chinchilla sleep.">
  <meta name="theme-color" content="#0d1b18">
  <link rel="icon" href="icon.svg">
  <title>The Top Goes Visiting</title>
  %SCRIPTS%
  %STYLES%
</head>
<body></body>
</html>
