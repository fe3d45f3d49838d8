.comparison { display: grid; grid-template-columns: 1fr 1fr; flex: 0 1 24rem; gap: 1rem; margin: 0 }
.comparison dt { font-size: .875rem }
.comparison dd { margin: 0; overflow-wrap: anywhere }
