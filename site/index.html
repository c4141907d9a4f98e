<!doctype html>
<html lang="en">
<head>
  <meta charset="utf-8">
  <meta name="viewport" content="width=device-width, initial-scale=1">
  <!-- parts/language.stet reads the referrer, whatever policy the host sends. -->
  <meta name="referrer" content="same-origin">
  <title>The First Answer Wins</title>
  <meta name="description" content="Watch an early answer bury a better one, then replay the same readers under other ways of ordering the page.">
  %SCRIPTS%
  %STYLES%
</head>
<body></body>
</html>
