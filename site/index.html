<!doctype html>
<html lang="en">
<head>
  <meta charset="utf-8">
  <meta name="viewport" content="width=device-width, initial-scale=1">
  <title>Pedal the Projector</title>
  <meta name="description" content="Set a silent film to its natural speed using only how things fall, swing and splash.">
  %SCRIPTS%
  %STYLES%
</head>
<body></body>
</html>
