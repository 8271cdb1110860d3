<!doctype html>
<html lang="en">
<head>
  <meta charset="utf-8">
  <meta name="viewport" content="width=device-width, initial-scale=1">
  <title>Swinging on Side A</title>
  <meta name="description" content="Swing a cassette across a bedroom on its own tape, and hear the song at whatever speed the tape pays out.">
  <meta name="theme-color" content="#191433">
  <link rel="icon" href="icon.svg">
  %SCRIPTS%
  %STYLES%
</head>
<body></body>
</html>
