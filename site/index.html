<!doctype html>
<html lang="en">
<head>
  <meta charset="utf-8">
  <meta name="viewport" content="width=device-width, initial-scale=1">
  <title>Jars Tuned by Noon</title>
  <meta name="description" content="Twelve porous jars sweat under a stained glass window, and drift into one pure chord.">
  %SCRIPTS%
  %STYLES%
</head>
<body></body>
</html>
