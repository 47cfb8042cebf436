<!doctype html>
<html lang="en">
<head>
  <meta charset="utf-8">
  <meta name="viewport" content="width=device-width, initial-scale=1">
  <title>Friends in Opposite Order</title>
  <meta name="description" content="Seven nights with the keeper of a moon, who lives backward. Your first meeting is her last.">
  %SCRIPTS%
  %STYLES%
</head>
<body></body>
</html>
