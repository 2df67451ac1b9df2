<!doctype html>
<html lang="en">
<head>
  <meta charset="utf-8">
  <meta name="viewport" content="width=device-width, initial-scale=1">
  <meta name="description" content="Grow deep-sea coral that branches wherever it catches the falling food.">
  <meta name="theme-color" content="#040b16">
  <link rel="icon" href="/icon.svg">
  <title>Catching the Marine Snow</title>
  %SCRIPTS%
  %STYLES%
</head>
<body></body>
</html>
