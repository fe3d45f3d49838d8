.portrait { display: grid; grid-template-columns: minmax(0, 18rem); place-content: center; place-items: center; align-self: stretch; gap: 1rem }
