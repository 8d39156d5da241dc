<!doctype html>
<html lang="en">
<head>
  <meta charset="utf-8">
  <meta name="viewport" content="width=device-width, initial-scale=1">
  <title>Glove Touch Observer</title>
  <meta name="description" content="A cleanroom observation pad that works out when gloves should have been cleaned or changed.">
  <link rel="icon" href="/things/right_glove.svg">
  %SCRIPTS%
  %STYLES%
</head>
<body></body>
</html>
