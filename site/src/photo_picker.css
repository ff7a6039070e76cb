/* A transparent picture is saved on white, so it's shown that way in dark mode too. */
img { background: white }
