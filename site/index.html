<!doctype html>
<html lang="en">
<head>
  <meta charset="utf-8">
  <meta name="viewport" content="width=device-width, initial-scale=1">
  <title>Which statistical test?</title>
  <meta name="description" content="Answer plain questions about your study, and get its real sample size, a suitable analysis and a blank data table.">
  %SCRIPTS%
  %STYLES%
</head>
<body></body>
</html>
