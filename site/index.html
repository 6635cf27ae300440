<!doctype html>
<html lang="en">
<head>
  <meta charset="utf-8">
  <meta name="viewport" content="width=device-width, initial-scale=1">
  <title>Sightseeing Bus Counts</title>
  <meta name="description" content="A guide's on-and-off counter for a circular bus route, which repairs miscounts from head counts.">
  <link rel="icon" href="icon.svg">
  %SCRIPTS%
  %STYLES%
</head>
<body></body>
</html>
