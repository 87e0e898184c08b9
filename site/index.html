<!doctype html>
<html lang="en">
<head>
  <meta charset="utf-8">
  <meta name="viewport" content="width=device-width, initial-scale=1">
  <title>Touchable Stage Plan</title>
  <meta name="description" content="Turn a measured stage set into a raised-line drawing with braille labels and a key.">
  %SCRIPTS%
  %STYLES%
</head>
<body></body>
</html>
