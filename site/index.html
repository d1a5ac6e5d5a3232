<!doctype html>
<html lang="en">
<head>
  <meta charset="utf-8">
  <meta name="viewport" content="width=device-width, initial-scale=1">
  <title>Tying a Soft Rice Cake</title>
  <meta name="description" content="Pull ties around a leaf-wrapped roll of sticky rice, simmer it, and slice it open.">
  <link rel="icon" href="/icon.svg">
  %SCRIPTS%
  %STYLES%
</head>
<body></body>
</html>
