<!doctype html>
<html lang="en">
<head>
  <meta charset="utf-8">
  <meta name="viewport" content="width=device-width, initial-scale=1">
  <title>Inside a Hash Table</title>
  <meta name="description" content="Step through chaining, linear probing and Robin Hood hashing, one slot at a time.">
  %SCRIPTS%
  %STYLES%
</head>
<body></body>
</html>
