<!doctype html>
<html lang="en">
<head>
  <meta charset="utf-8">
  <meta name="viewport" content="width=device-width, initial-scale=1">
  <title>The Leaning Pink Tower</title>
  <meta name="description" content="A crayon puzzle: stack cups of cabbage juice so that one squeeze of lemon turns just the right ones pink.">
  <link rel="icon" href="/cup.svg">
  %SCRIPTS%
  %STYLES%
</head>
<body></body>
</html>
