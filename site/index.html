<!doctype html>
<html lang="en">
<head>
  <meta charset="utf-8">
  <meta name="viewport" content="width=device-width, initial-scale=1">
  <title>Crew Ready to Join</title>
  <meta name="description" content="A seafarer directory that shortlists people whose sea time is enough and whose papers will last the whole voyage.">
  %SCRIPTS%
  %STYLES%
</head>
<body></body>
</html>
