<style>
  :root { color-scheme: light dark; }
  body { font: 15px/1.5 system-ui, sans-serif; max-width: 76rem; margin: 0 auto; padding: 0 1rem 3rem; }
  header { display: flex; justify-content: space-between; padding: 1rem 0; border-bottom: 1px solid #8886; }
  table { border-collapse: collapse; width: 100%; font-variant-numeric: tabular-nums; }
  th, td { text-align: left; vertical-align: top; padding: .3rem .6rem; border-bottom: 1px solid #8884; }
  label { display: block; margin: .6rem 0; }
  label input, textarea { display: block; }
  code { overflow-wrap: anywhere; }
  nav, .actions { display: flex; gap: 1rem; margin: 1rem 0; }
  .rejected { background: #e33a2e22; }
</style>
