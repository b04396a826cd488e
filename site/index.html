<!doctype html>
<html lang="en">
<head>
  <meta charset="utf-8">
  <meta name="viewport" content="width=device-width, initial-scale=1">
  <title>The Swelling Mountain</title>
  <script>
    // The game's own script can't start without WebAssembly, and may be slow to come, so this tries
    // an empty module. DOMContentLoaded would wait for that script.
    try {
      new WebAssembly.Module(new Uint8Array([0, 97, 115, 109, 1, 0, 0, 0]))
    } catch (error) {
      document.addEventListener("readystatechange", function () {
        var notice = document.body.appendChild(document.createElement("p"))
        notice.id = "no-wasm"
        notice.setAttribute("role", "alert")
        notice.textContent = "This game needs WebAssembly, which this browser doesn't have or has turned off."
      }, { once: true })
    }
  </script>
  %SCRIPTS%
  %STYLES%
</head>
<body></body>
</html>
