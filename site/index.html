<!doctype html>
<html lang="en">
<head>
  <meta charset="utf-8">
  <meta name="viewport" content="width=device-width, initial-scale=1">
  <title>Event Stream Cost Sheet</title>
  <meta name="description" content="Size a cluster for your event streams, and bill each team for the capacity it causes.">
  %SCRIPTS%
  %STYLES%
</head>
<body></body>
</html>
