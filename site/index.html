<!doctype html>
<html lang="en">
<head>
  <meta charset="utf-8">
  <meta name="viewport" content="width=device-width, initial-scale=1">
  <title>Green After the Lava</title>
  <meta name="description" content="Grow a volcanic island with lava, and spare the old forest that has to seed it.">
  <meta name="theme-color" content="#082338">
  <link rel="icon" href="/icon.svg">
  %SCRIPTS%
  %STYLES%
</head>
<body></body>
</html>
