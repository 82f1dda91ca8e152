@import "stet/look";
@palette { color: #f0a860; gray: cool; }

html, body { margin: 0; height: 100%; }
main { display: grid; height: 100dvh; }
