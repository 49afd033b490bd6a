<!doctype html>
<html lang="en">
<head>
  <meta charset="utf-8">
  <meta name="viewport" content="width=device-width, initial-scale=1">
  <title>Breeding Toward the Grandparents</title>
  <meta name="description" content="A heredity puzzle that runs backward. Meet the litter, then find ancestors who could have had it.">
  <link rel="icon" href="/icon.svg">
  %SCRIPTS%
  %STYLES%
</head>
<body></body>
</html>
