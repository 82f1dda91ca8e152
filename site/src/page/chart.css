.chart { height: 5.55rem; display: grid; grid-template-columns: repeat(24, minmax(0, 1fr)); gap: 1px; }
.bar { display: flex; flex-direction: column-reverse; height: 3rem; margin-bottom: 2px; }
.bar > * { flex: none; transition: height 0.4s; }
.bar .part-unmet { min-height: 3px; }
.price.band { display: block; height: 0.75rem; padding: 0; overflow: hidden; border-radius: 0; font: inherit; font-size: 0.6rem; line-height: 0.75rem; text-align: center; }
small { display: block; height: 0.9rem; color: var(--muted-foreground); font-size: 0.65rem; }

.key { display: flex; flex-wrap: wrap; gap: 0 0.55rem; margin-left: auto; color: var(--muted-foreground); font-size: 0.72rem; }
.key i { display: inline-block; width: 0.6rem; height: 0.6rem; margin-right: 0.2rem; border-radius: 2px; }

.part-wind { background: #3f8fd0; }
.part-solar { background: #e6cf62; }
.part-nuclear { background: #35a89c; }
.part-hydro { background: #72bd6c; }
.part-coal { background: #857a72; }
.part-gas { background: #d98743; }
.part-oil { background: #96505c; }
.part-unmet { background: #ff2442; }

@media (max-width: 58rem) {
  .price.band { font-size: 0.48rem; }
}

@media (max-width: 50rem) {
  .price.band { height: 0.4rem; font-size: 0; }
}
