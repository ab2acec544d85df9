<!doctype html>
<html lang="en">
<head>
  <meta charset="utf-8">
  <meta name="viewport" content="width=device-width, initial-scale=1">
  <title>Which Branch to Cut</title>
  <meta name="description" content="Describe a young apple tree, and get numbered pruning cuts with reasons.">
  %SCRIPTS%
  %STYLES%
</head>
<body></body>
</html>
