<style>
  :root { color-scheme: light dark }
  body { font: 1.1rem/1.55 system-ui, sans-serif; max-width: 42rem; margin: 0 auto; padding: 1rem }
  nav { display: flex; justify-content: space-between; padding-bottom: .75rem; border-bottom: 1px solid #8886 }
  h1 { line-height: 1.2 }
</style>
