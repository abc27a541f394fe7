<!doctype html>
<html lang="en">
<head>
  <meta charset="utf-8">
  <meta name="viewport" content="width=device-width, initial-scale=1">
  <title>Keeper of the Icefall</title>
  <meta name="description" content="Move a few ladders among widening crevasses, so that porters can keep crossing a glacier.">
  %SCRIPTS%
  %STYLES%
</head>
<body></body>
</html>
