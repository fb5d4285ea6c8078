<!doctype html>
<html lang="en">
<head>
  <meta charset="utf-8">
  <meta name="viewport" content="width=device-width, initial-scale=1">
  <meta name="description" content="Weigh likely faults, remaining life and running costs, and see whether a diagnosis is worth paying for.">
  <title>Repair It or Replace It</title>
  %SCRIPTS%
  %STYLES%
</head>
<body></body>
</html>
