<!doctype html>
<html lang="en">
<head>
  <meta charset="utf-8">
  <meta name="viewport" content="width=device-width, initial-scale=1">
  <meta name="description" content="Weighs an offer on secondhand clothes against the chance of a better one before your deadline.">
  <title>Should I Take This Offer?</title>
  <link rel="icon" href="/tag.svg">
  %SCRIPTS%
  %STYLES%
</head>
<body></body>
</html>
