<!doctype html>
<html lang="en">
<head>
  <meta charset="utf-8">
  <meta name="viewport" content="width=device-width, initial-scale=1">
  <meta name="description" content="Pull a delivery boundary over a street network, and see which homes are really too far by road.">
  <link rel="icon" href="/icon.svg">
  <title>Delivery Zone Outline</title>
  %SCRIPTS%
  %STYLES%
</head>
<body></body>
</html>
