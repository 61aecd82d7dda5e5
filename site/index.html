<!doctype html>
<html lang="en">
<head>
  <meta charset="utf-8">
  <meta name="viewport" content="width=device-width, initial-scale=1">
  <title>Who Lands First</title>
  <meta name="description" content="Reorder eight arriving aircraft to see how wake gaps waste runway time, and what a tighter sequence costs in fairness.">
  <link rel="icon" href="icon.svg">
  %SCRIPTS%
  %STYLES%
</head>
<body></body>
</html>
