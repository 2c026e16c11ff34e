h2 { font: 600 24px var(--font-heading); outline: none }
ol { display: grid; gap: 10px; margin: 14px 0; padding-left: 1.3em; line-height: 1.45 }
strong { color: var(--lamp) }
p { margin-bottom: 14px }
