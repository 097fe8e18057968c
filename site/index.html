<!doctype html>
<html lang="en">
<head>
  <meta charset="utf-8">
  <meta name="viewport" content="width=device-width, initial-scale=1">
  <title>Favors Come Back Around</title>
  <meta name="description" content="Hang a street's favors as beads between its balconies, and lift out the necklaces in which kindness came full circle.">
  <link rel="icon" href="/icon.svg">
  %SCRIPTS%
  %STYLES%
</head>
<body></body>
</html>
