<!doctype html>
<html lang="en">
<head>
  <meta charset="utf-8">
  <meta name="viewport" content="width=device-width, initial-scale=1">
  <title>The Loose Paving Stones</title>
  <meta name="description" content="Step on badly laid paving slabs, and see where the water comes up.">
  %SCRIPTS%
  %STYLES%
</head>
<body></body>
</html>
