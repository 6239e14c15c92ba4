<!doctype html>
<html lang="en">
<head>
  <meta charset="utf-8">
  <meta name="viewport" content="width=device-width, initial-scale=1">
  <meta name="description" content="Circle the color chips that each word covers for each speaker, and see where a community agrees.">
  <link rel="icon" href="icon.svg">
  <title>Color Word Territories</title>
  %SCRIPTS%
  %STYLES%
</head>
<body></body>
</html>
