.bay { display: grid; grid-template: auto auto / 1fr 1fr 10%; row-gap: .6rem }
.place { display: grid; grid-row: 1 / 3; grid-template-rows: subgrid; min-width: 0 }
.ground {
  display: grid; place-items: center; aspect-ratio: 5 / 3; padding-inline: 9%;
  background: var(--asphalt); border-block: 3px solid var(--curb-yellow);
}

/* The inner end is closed by a curb, painted in stripes as Delhi's are. */
.place:first-child .ground {
  border-inline-end: 2px dashed #fff5; border-radius: 8px 0 0 8px;
  background: repeating-linear-gradient(var(--curb-yellow) 0 14.3%, #17181a 0 28.6%) 0 0 / 4% 100% no-repeat, var(--asphalt);
}
.lane {
  grid-area: 1 / 3; border-radius: 0 8px 8px 0;
  background: repeating-linear-gradient(#fff9 0 12%, #0000 0 22%) 70% 0 / 2px 100% no-repeat, var(--asphalt);
}

.place p { display: grid; align-content: start; padding-inline: .25rem; text-align: center; line-height: 1.35; overflow-wrap: anywhere }
.place small { font-size: .7rem; letter-spacing: .06em; text-transform: uppercase }
.place small, .place span { color: var(--muted-foreground) }
.place span { font-size: .85rem }
