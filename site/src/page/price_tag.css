.price { display: inline-block; padding: 0 0.35em; border-radius: 0.3em; color: #0a0f1c; font-variant-numeric: tabular-nums; }
