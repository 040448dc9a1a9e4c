<!doctype html>
<html lang="en">
<head>
  <meta charset="utf-8">
  <meta name="viewport" content="width=device-width, initial-scale=1">
  <meta name="description" content="A gentle puzzle. Choose the currents that spread coral over a bleached reef.">
  <meta name="theme-color" content="#0b2a44">
  <link rel="icon" href="/icon.svg">
  <title>Color the Reef Again</title>
  %SCRIPTS%
  %STYLES%
</head>
<body></body>
</html>
