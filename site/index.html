<!doctype html>
<html lang="en">
<head>
  <meta charset="utf-8">
  <meta name="viewport" content="width=device-width, initial-scale=1">
  <title>Freezer Meal Swap</title>
  <meta name="description" content="A swap board for a recipe club. Rank each other's dishes, and it finds circles of trades that leave nobody worse off.">
  <link rel="icon" href="/icon.svg">
  %SCRIPTS%
  %STYLES%
</head>
<body></body>
</html>
