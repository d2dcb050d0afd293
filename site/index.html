<!doctype html>
<html lang="en">
<head>
  <meta charset="utf-8">
  <meta name="viewport" content="width=device-width, initial-scale=1">
  <title>How to Label This Road</title>
  <meta name="description" content="A guide for new crisis mappers: split a traced road where it changes, and label each stretch.">
  %SCRIPTS%
  %STYLES%
</head>
<body></body>
</html>
