<!doctype html>
<html lang="en">
<head>
  <meta charset="utf-8">
  <meta name="viewport" content="width=device-width, initial-scale=1">
  <title>The Neighbor’s Flagpole</title>
  <meta name="description" content="Raise and lower your flagpole to uncover the rival country’s secret policy.">
  <link rel="icon" href="/flag.svg">
  %SCRIPTS%
  %STYLES%
</head>
<body></body>
</html>
