<!doctype html>
<html lang="en">
<head>
  <meta charset="utf-8">
  <meta name="viewport" content="width=device-width, initial-scale=1">
  <title>A Handful of Monkey Hairs</title>
  <meta name="description" content="Split the Monkey King into doubles, slip past twelve heavenly guards, and gather in the peach garden.">
  <link rel="icon" href="/icon.svg">
  %SCRIPTS%
  %STYLES%
</head>
<body></body>
</html>
