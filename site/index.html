<!doctype html>
<html lang="en">
<head>
  <meta charset="utf-8">
  <meta name="viewport" content="width=device-width, initial-scale=1">
  <title>The Reef Wash</title>
  <meta name="description" content="Raise two cleaner fish who would rather nibble their customers than clean them.">
  %SCRIPTS%
  %STYLES%
</head>
<body></body>
</html>
