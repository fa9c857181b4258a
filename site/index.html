<!doctype html>
<html lang="en">
<head>
  <meta charset="utf-8">
  <meta name="viewport" content="width=device-width, initial-scale=1">
  <title>The Overeager Undo Spell</title>
  <meta name="description" content="Rewind the accidents, spare what is precious, and mend the teapot before the wizard gets home.">
  <link rel="icon" href="/icon.svg">
  %SCRIPTS%
  %STYLES%
</head>
<body></body>
</html>
