<!doctype html>
<html lang="en">
<head>
  <meta charset="utf-8">
  <meta name="viewport" content="width=device-width, initial-scale=1">
  <meta name="description" content="Tip a Jacob's ladder, and send a clattering costume change down the performer who is painted on it.">
  <title>The Quick Change Ladder</title>
  %SCRIPTS%
  %STYLES%
</head>
<body></body>
</html>
