<!doctype html>
<html lang="en">
<head>
  <meta charset="utf-8">
  <meta name="viewport" content="width=device-width, initial-scale=1">
  <title>A Key Everyone Can Sing</title>
  <meta name="description" content="Find the keys in which every choir part stays in range, with starting notes, the trumpet’s key and the guitar’s capo.">
  <link rel="icon" href="/icon.svg">
  %SCRIPTS%
  %STYLES%
</head>
<body></body>
</html>
