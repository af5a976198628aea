<!doctype html>
<html lang="en">
<head>
  <meta charset="utf-8">
  <meta name="viewport" content="width=device-width, initial-scale=1">
  <title>The Ever Wider Ruffle</title>
  <meta name="description" content="An idle crochet game. Grow a ring of six stitches into a coral, and know when to stop.">
  <link rel="icon" href="/favicon.svg">
  %SCRIPTS%
  %STYLES%
</head>
<body></body>
</html>
