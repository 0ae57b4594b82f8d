<!doctype html>
<html lang="en">
<head>
  <meta charset="utf-8">
  <meta name="viewport" content="width=device-width, initial-scale=1">
  <title>Cases That Still Stand</title>
  <meta name="description" content="Find the cases that bind a court, and follow the later rulings that weakened them.">
  %SCRIPTS%
  %STYLES%
</head>
<body></body>
</html>
