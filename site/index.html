<!doctype html>
<html lang="en">
<head>
  <meta charset="utf-8">
  <meta name="viewport" content="width=device-width, initial-scale=1">
  <title>Incoming Goods Inspection</title>
  <link rel="icon" href="/pallet.svg">
  %SCRIPTS%
  %STYLES%
</head>
<body></body>
</html>
