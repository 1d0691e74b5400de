<!doctype html>
<html lang="en">
<head>
  <meta charset="utf-8">
  <meta name="viewport" content="width=device-width, initial-scale=1">
  <title>Fold the Lattice Wall</title>
  <meta name="description" content="A puzzle of hinged slats and movable braces. Fold the wall of a felt house onto its cart.">
  <link rel="icon" href="/icon.svg">
  %SCRIPTS%
  %STYLES%
</head>
<body></body>
</html>
