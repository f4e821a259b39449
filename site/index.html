<!doctype html>
<html lang="en" class="dark">
<head>
  <meta charset="utf-8">
  <meta name="viewport" content="width=device-width, initial-scale=1">
  <meta name="description" content="Walk the halls of a museum that holds every small black-and-white picture, and get directions to the one you just drew.">
  <link rel="icon" href="/icon.svg">
  <title>Museum of Every Picture</title>
  %SCRIPTS%
  %STYLES%
</head>
<body></body>
</html>
