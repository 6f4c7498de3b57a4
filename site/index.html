<!doctype html>
<html lang="en">
<head>
  <meta charset="utf-8">
  <meta name="viewport" content="width=device-width, initial-scale=1">
  <title>Route Authorization Letter Editor</title>
  <meta name="description" content="Draft the letter that lets a carrier announce your address blocks, and see exactly which addresses it covers.">
  <link rel="icon" href="/icon.svg">
  %SCRIPTS%
  %STYLES%
</head>
<body></body>
</html>
