<style>
  body { font: 15px/1.5 system-ui, sans-serif; color: #202122; max-width: 72rem; margin: 2rem auto; padding: 0 1rem }
  h1 { margin-bottom: 0 }
  h2 { margin-top: 2rem; border-bottom: 1px solid #c8ccd1 }
  a { color: #36c }
  table { border-collapse: collapse; width: 100% }
  th, td { text-align: left; vertical-align: top; padding: .3rem .8rem .3rem 0; border-bottom: 1px solid #eaecf0 }
  code { overflow-wrap: anywhere }
  pre { white-space: pre-wrap; overflow-wrap: anywhere; max-height: 16rem; overflow-y: auto; margin: 1rem 0 .2rem; padding: .6rem; background: #f8f9fa; color: #54595d }
  pre + p { margin-top: 0 }
  del { background: #ffd9d4; color: #000 }
  ins { background: #c9f2d5; color: #000; text-decoration: none }
  .warning { padding: .6rem; background: #fdf2d5; border-left: 4px solid #ab7f2a }
  .broke { color: #bf3c2c; font-weight: 600 }
  .changed { color: #36c }
  .unchanged { color: #177860 }
  .inconclusive, .open { color: #886425; font-weight: 600 }
  .pending, .note { color: #54595d }
  body.preview { max-width: none; margin: 1rem }
  .sides { display: grid; grid-template-columns: 1fr 1fr; gap: 1rem }
  .sides h2 { margin-top: 0; border: 0 }
  iframe { width: 100%; height: 75vh; border: 1px solid #c8ccd1 }
</style>
