<!doctype html>
<html lang="en">
<head>
  <meta charset="utf-8">
  <meta name="viewport" content="width=device-width, initial-scale=1">
  <title>Crosstalk: transcripts of overlapping talk</title>
  <meta name="description" content="Type a conversation with simple marks. See who talks over whom, and count how they say things.">
  <link rel="icon" href="/logo.svg">
  %SCRIPTS%
  %STYLES%
</head>
<body></body>
</html>
