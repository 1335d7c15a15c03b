button.sign-off { width: 100%; min-height: 3.2rem; font-size: 1.05rem }
p { margin: 0 }
.not-put-away { color: var(--hazard) }
.note { font-style: italic; white-space: pre-line }
form :global(.needs) { grid-template-columns: repeat(auto-fill, minmax(13rem, 1fr)) }
p:focus { outline: none }
