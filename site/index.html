<!doctype html>
<html lang="en">
<head>
  <meta charset="utf-8">
  <meta name="viewport" content="width=device-width, initial-scale=1">
  <title>Seven Gates, Seven Neighbors</title>
  <meta name="description" content="Herd seven hundred crayon water drops down a canal, past seven farmers who peek at each other's beans.">
  %SCRIPTS%
  %STYLES%
</head>
<body></body>
</html>
