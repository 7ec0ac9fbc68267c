<!doctype html>
<html lang="en">
<head>
  <meta charset="utf-8">
  <meta name="viewport" content="width=device-width, initial-scale=1">
  <meta name="description" content="Breed ornamental popcorn with jumping genes, and read each kernel cell by cell.">
  <link rel="icon" href="/kernel.svg">
  <title>The Speckled Popcorn Patch</title>
  %SCRIPTS%
  %STYLES%
</head>
<body></body>
</html>
