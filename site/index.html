<!doctype html>
<html lang="en">
<head>
  <meta charset="utf-8">
  <meta name="viewport" content="width=device-width, initial-scale=1">
  <title>Playground Fall Zone Planner</title>
  <meta name="description" content="Fit swings, slides and climbers into a yard with the right clear space, and total the mulch and edging.">
  %SCRIPTS%
  %STYLES%
</head>
<body></body>
</html>
