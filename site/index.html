<!doctype html>
<html lang="en">
<head>
  <meta charset="utf-8">
  <meta name="viewport" content="width=device-width, initial-scale=1">
  <title>Under the Owl</title>
  <meta name="description" content="Hide a word beneath the snow from a letter-guessing owl, and change it between her dives.">
  <meta name="theme-color" content="#0a1230">
  <link rel="icon" href="owl.svg">
  %SCRIPTS%
  %STYLES%
</head>
<body></body>
</html>
