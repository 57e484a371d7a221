.preview { border-radius: var(--radius); background: #ffffff14; outline: 1px dashed var(--brass) }
.latest { text-align: center; overflow-wrap: anywhere }
q { font: italic 1.1rem var(--font-heading) }
