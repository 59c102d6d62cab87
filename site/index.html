<!doctype html>
<html lang="en">
<head>
  <meta charset="utf-8">
  <meta name="viewport" content="width=device-width, initial-scale=1">
  <meta name="description" content="Finds the voice commands that collide, sound alike, or can be heard as two others.">
  <title>Spoken Command Register</title>
  %SCRIPTS%
  %STYLES%
</head>
<body></body>
</html>
