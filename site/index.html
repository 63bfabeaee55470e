<!doctype html>
<html lang="en">
<head>
  <meta charset="utf-8">
  <meta name="viewport" content="width=device-width, initial-scale=1">
  <meta name="description" content="Time a wedding procession to its music, and print the cues.">
  <title>Down the Aisle</title>
  %SCRIPTS%
  %STYLES%
</head>
<body></body>
</html>
