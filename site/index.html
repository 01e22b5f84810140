<!doctype html>
<html lang="en">
<head>
  <meta charset="utf-8">
  <meta name="viewport" content="width=device-width, initial-scale=1">
  <title>Keyboard Soldering Guide</title>
  <meta name="description" content="Build a keyboard kit joint by joint, test it before anything gets covered, and trace dead keys to their cause.">
  <link rel="icon" href="/icon.svg">
  %SCRIPTS%
  %STYLES%
</head>
<body></body>
</html>
