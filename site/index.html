<!doctype html>
<html lang="en">
<head>
  <meta charset="utf-8">
  <meta name="viewport" content="width=device-width, initial-scale=1">
  <meta name="description" content="Play between the notes of a tireless xylophone partner, and hear phantom tunes that neither of you is playing.">
  <link rel="icon" href="/icon.svg">
  <title>Melodies in the Stripes</title>
  %SCRIPTS%
  %STYLES%
</head>
<body></body>
</html>
