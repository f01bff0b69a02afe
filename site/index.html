<!doctype html>
<html lang="en">
<head>
  <meta charset="utf-8">
  <meta name="viewport" content="width=device-width, initial-scale=1">
  <title>Toffee for the Slow Movement</title>
  <meta name="description" content="Unwrap a toffee during a violin solo, and leave your grandmother the whole tune.">
  <meta name="theme-color" content="#0d0b18">
  <link rel="icon" href="toffee.svg">
  %SCRIPTS%
  %STYLES%
</head>
<body></body>
</html>
