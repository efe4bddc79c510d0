<!doctype html>
<html lang="en">
<head>
  <meta charset="utf-8">
  <meta name="viewport" content="width=device-width, initial-scale=1">
  <title>The Boat in the Basement</title>
  <meta name="description" content="A one-button game. Work a homemade boat out of a basement, then sail what's left of it.">
  <meta name="theme-color" content="#2a1f24">
  <link rel="icon" href="/icon.svg">
  %SCRIPTS%
  %STYLES%
</head>
<body></body>
</html>
