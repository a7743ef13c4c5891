<!doctype html>
<html lang="en">
<head>
  <meta charset="utf-8">
  <meta name="viewport" content="width=device-width, initial-scale=1">
  <title>Heel Under the Crane</title>
  <meta name="description" content="A ship stability calculator that shows how far a small freighter leans while her own crane swings cargo over the side.">
  <link rel="icon" href="/icon.svg">
  %SCRIPTS%
  %STYLES%
</head>
<body></body>
</html>
