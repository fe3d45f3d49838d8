.cards > .bay-tile { align-content: start }
.tile-heading { display: grid; grid-template-columns: 1fr auto; align-items: start; gap: .5rem; overflow-wrap: anywhere }
.tile-heading p { min-height: 1lh; font-size: .875rem }
.queue form { flex: none; flex-wrap: nowrap }
