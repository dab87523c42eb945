<!doctype html>
<html lang="en">
<head>
  <meta charset="utf-8">
  <meta name="viewport" content="width=device-width, initial-scale=1">
  <title>The Usual for Thirty Years</title>
  <meta name="description" content="A café sign made of 100,000 breakfasts, with the regulars’ lives hidden in their orders.">
  %SCRIPTS%
  %STYLES%
</head>
<body></body>
</html>
